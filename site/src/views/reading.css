.figure { margin: 0; font: 600 1.85rem/1.2 var(--font-heading); font-variant-numeric: lining-nums tabular-nums; white-space: nowrap }
.undetermined { color: var(--caution); font-style: italic }
.note { margin: .2rem 0 0; font-size: .85rem; line-height: 1.45; color: var(--muted-foreground) }
.recorded { color: var(--foreground); white-space: nowrap }

.gauge { display: block; width: 100%; max-width: 22rem; margin-top: .35rem }
.track { fill: var(--tray) }
.allowed { fill: var(--band); opacity: .6 }
.tick { stroke: var(--muted-foreground); stroke-width: .8 }
.needle { stroke: var(--ink); stroke-width: 2; stroke-linecap: round }
text { font-size: 10px; fill: var(--muted-foreground) }

.survival, .belonging { display: grid; grid-template-columns: minmax(0, 1fr) 6rem; align-items: center; gap: .75rem }
.link { font-size: inherit; overflow-wrap: anywhere }
