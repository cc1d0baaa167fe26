.paper { pointer-events: none }
path { fill: none; stroke: var(--rule) }
.fine { stroke-width: .5; opacity: .55 }
.bold { stroke-width: 1 }
text { font-size: 11px; fill: var(--muted-foreground); stroke: var(--paper); stroke-width: 3; paint-order: stroke }
