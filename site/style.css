@import "stet/look";

@palette { color: #27477d; gray: warm }

:root {
  --font-heading: "Iowan Old Style", "Palatino Linotype", "Hiragino Mincho ProN", "Yu Mincho", Georgia, serif;
  --radius: 8px;
  --desk: light-dark(#f6f1e7, #191715);
  --tray: light-dark(#ebe3d3, #24211d);
  --paper: light-dark(#fffdf8, #201e1b);
  --rule: light-dark(#ddd3c0, #3b362f);
  --ink: light-dark(#27477d, #9dbcf2);
  --band: light-dark(#3f7fb8, #6fa8dc);
  --good: light-dark(#2c6e4f, #7fcca4);
  --caution: light-dark(#85590a, #e3b75f);
  --miss: light-dark(#c0301c, #ff8670);
}

html, body { background: var(--desk) }

/* The frame */

.app { max-width: 96rem; margin-inline: auto; padding: 0 1.25rem 2rem }
.masthead { display: flex; flex-wrap: wrap; align-items: center; gap: .5rem 1.25rem; padding-block: .75rem; margin-bottom: .75rem; border-bottom: 1px solid var(--rule) }
.masthead h1 { margin: 0; font-size: 1.35rem }
.actions { display: flex; align-items: center; gap: .15rem }
.masthead > .error-field { margin-inline-start: auto }
.workshop { display: grid; grid-template-columns: 14.5rem minmax(0, 1fr) 19rem; grid-template-rows: auto 1fr; grid-template-areas: "tray bench findings" "tray points findings"; align-items: start; gap: 1rem 1.25rem }
.tray { grid-area: tray }
.bench { grid-area: bench }
.points { grid-area: points }
.welcome { grid-area: bench / bench / bench / findings; padding-block: 5rem }

.findings { grid-area: findings; border: 1px solid var(--rule); border-radius: var(--radius); background: var(--paper) }
.findings > section { padding: .9rem 1rem }
.findings > section + section { border-top: 1px solid var(--rule) }
.findings h3 { margin: 0 0 .2rem; font: 600 .75rem/1.4 var(--font-sans); letter-spacing: .06em; text-transform: uppercase; color: var(--muted-foreground) }

/* A whole ware can be hundreds of chips. */
.marking .multi-select { max-height: 9.5rem; overflow-y: auto }

@media (max-width: 1100px) {
  .workshop { grid-template-columns: minmax(0, 1fr) 18rem; grid-template-rows: auto auto 1fr; grid-template-areas: "tray tray" "bench findings" "points findings" }
}

@media (max-width: 760px) {
  .app { padding-inline: .75rem }
  .masthead { gap: .25rem }
  .masthead h1 { flex: 1; font-size: 1.05rem }
  .masthead > [role="tablist"] { order: 1; width: 100% }
  .masthead > .error-field { order: 2; width: 100%; margin-top: .35rem }
  .actions { gap: 0 }
  .actions > button { padding-inline: .4rem }
  .workshop { grid-template-columns: minmax(0, 1fr); grid-template-rows: none; grid-template-areas: "tray" "bench" "findings" "points" }
}

/* Clay, wherever it's drawn */

.clay-jomon { --clay: #8f6444 }
.clay-yayoi { --clay: #d6a55c }
.clay-haji { --clay: #d07c4e }
.clay-sue { --clay: #8593a0 }
.clay-glazed { --clay: #9aa573 }
.clay-gaki { --clay: #6b6870 }

.sherd { fill: var(--clay); stroke: color-mix(in srgb, var(--clay) 65%, black); stroke-width: 1; stroke-linejoin: round }
.lip { fill: none; stroke: color-mix(in srgb, var(--clay) 72%, black); stroke-width: .8; stroke-linecap: round }
.lost { fill: none; stroke: var(--muted-foreground); stroke-width: 1; stroke-dasharray: 2 4; stroke-linecap: round }
.thumbnail { display: block; width: 100% }
.ring { display: block; width: 100%; overflow: visible }
.ring :is(path, circle) { vector-effect: non-scaling-stroke }
.ring .faded { opacity: .4 }
