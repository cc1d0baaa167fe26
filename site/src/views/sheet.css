.sheet { position: relative; overflow: hidden; border: 1px solid var(--rule); border-radius: 0 0 var(--radius) var(--radius); background: var(--paper) }
svg { position: relative; display: block; width: 100%; cursor: crosshair; touch-action: none; user-select: none }
.body { opacity: .5 }
.body, .between, .limit, .rest, .arc, .stalk, .error { pointer-events: none }

.between { fill: var(--band); fill-opacity: .2; fill-rule: evenodd }
.limit { fill: none; stroke: var(--band); stroke-width: 1 }
.rest { fill: none; stroke: var(--ink); stroke-width: 1.2; stroke-dasharray: 5 5 }
.arc { fill: none; stroke: var(--ink); stroke-width: 2; stroke-linecap: round }

.point { color: var(--foreground) }
.point.missed { color: var(--miss) }
.error { fill: var(--paper); fill-opacity: .55; stroke: currentColor; stroke-width: .8 }
.dot { fill: currentColor }

.stalk { stroke: var(--ink); stroke-width: 1.2 }
.head { fill: var(--ink); stroke: var(--paper); stroke-width: 2 }

.reach { fill: transparent; stroke-width: 2 }
.point, .knob { cursor: grab; outline: none }
.point:hover .reach, .knob:hover .reach { fill: var(--ink); fill-opacity: .14 }
.point:focus .reach, .knob:focus-visible .reach { stroke: var(--ink) }
svg:focus { outline: none }
svg:focus-visible { outline: 2px solid var(--ink); outline-offset: -2px }
