.ware { --title: 11rem; --label: 6.5rem; --share: 3.25rem; border: 1px solid var(--rule); border-radius: var(--radius); background: var(--paper) }
header { display: grid; grid-template-columns: calc(var(--title) + var(--label)) minmax(0, 1fr) var(--share); align-items: end; gap: 0; margin: 0; padding: .7rem 1rem .45rem }
h3 { margin: 0; font: 600 1.25rem var(--font-heading); overflow-wrap: anywhere }
small { font: .82rem/1.4 var(--font-sans); font-variant-numeric: tabular-nums; color: var(--muted-foreground) }
header > small, li > small { text-align: end }
.axis { position: relative; height: 1.15rem; font-size: .82rem; color: var(--muted-foreground) }
.axis span { position: absolute; translate: -50% }

.vessel { display: grid; grid-template-columns: var(--title) minmax(0, 1fr); align-items: center; padding: .5rem 1rem; border-top: 1px solid var(--rule) }
.vessel p { display: grid; margin: 0; line-height: 1.35 }
figure { margin: 0 0 0 -.6rem; padding-left: calc(.6rem - 2px); border-left: 2px solid transparent }
figure + figure { margin-top: .4rem }
figcaption { margin: 0; font-size: .78rem; color: var(--muted-foreground) }
.guessed:has(figcaption) { border-left: 2px dotted var(--muted-foreground) }
.joined { border-color: var(--good) }
.joined figcaption { font-weight: 600; color: var(--good) }
ul { list-style: none; margin: 0; padding: 0 }
li { display: grid; grid-template-columns: var(--label) minmax(0, 1fr) var(--share); align-items: center; margin: 0 }
li button { display: block; justify-self: start; max-width: 95%; min-height: 0; overflow: hidden; text-overflow: ellipsis; white-space: nowrap; font-size: .88rem }

.lane { position: relative; align-self: stretch; min-height: 1.6rem }
.lane > span { position: absolute; inset-block: 0; margin-block: auto }
.rule { border-left: 1px solid var(--rule); opacity: .6 }
.shared { min-width: 2px; background: color-mix(in srgb, var(--band) 38%, transparent) }
.allowed { min-width: 2px; height: .55rem; border-radius: 2px; background: var(--clay) }
.recorded { width: 2px; height: .95rem; translate: -50%; background: var(--foreground) }

.legend { display: flex; flex-wrap: wrap; justify-content: end; gap: .25rem 1.5rem; margin: .6rem 1rem -.4rem; font-size: .85rem; color: var(--muted-foreground) }
.legend > span { display: flex; align-items: center; gap: .45rem }
.key.allowed { width: 1.6rem }
.key.shared { width: .9rem; height: 1.1rem }

@media (max-width: 760px) {
  .ware { --title: 0rem; --label: 4.75rem; --share: 2.9rem }
  header h3 { grid-column: 1 / -1 }
  .axis { grid-column: 2; font-size: .65rem }
  .vessel { grid-template-columns: minmax(0, 1fr) }
  .vessel p { display: flex; flex-wrap: wrap; align-items: baseline; gap: 0 .6rem; margin-bottom: .25rem }
  .legend { justify-content: start }
}
