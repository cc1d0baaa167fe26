.misses { margin-top: .5rem }
header { display: flex; align-items: center; justify-content: space-between; gap: .75rem; min-height: 2.25rem; margin-bottom: .25rem }
p { margin: 0; font-variant-numeric: tabular-nums }
strong { color: var(--good) }
.off strong { color: var(--miss) }
svg { display: block; width: 100%; border: 1px solid var(--rule); border-radius: var(--radius); background: var(--paper) }
.corridor { fill: var(--band); opacity: .16 }
.axis { stroke: var(--ink); stroke-width: 1.5 }
text { font-size: 11px; fill: var(--muted-foreground) }
.miss { fill: var(--foreground); stroke: var(--foreground) }
.miss.off { fill: var(--miss); stroke: var(--miss) }
header button { flex: none }
