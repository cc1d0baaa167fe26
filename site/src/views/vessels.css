.vessels { display: grid; grid-template-columns: minmax(0, 1fr); gap: 1.5rem; max-width: 76rem; margin: .75rem auto 0 }
.summary { display: flex; flex-wrap: wrap; align-items: end; justify-content: space-between; gap: 1rem 2rem }
h2 { margin: 0; font: 600 2.4rem/1.15 var(--font-heading); font-variant-numeric: lining-nums }
h3 { margin: 0 0 .5rem; font: 600 1.25rem var(--font-heading) }
.summary p { max-width: 38rem; margin: .3rem 0 0; color: var(--muted-foreground) }
.summary .cut-short, .summary .set-aside { color: var(--caution) }
.summary .totals p { max-width: 19rem; font-size: .8rem }
dl { display: flex; gap: 1.75rem; margin: 0 }
dt { font-size: .8rem; color: var(--muted-foreground); white-space: nowrap }
dd { margin: 0; font: 600 1.6rem/1.2 var(--font-heading); font-variant-numeric: lining-nums }

ul { list-style: none; margin: 0; padding: 0 }
.shelf { display: flex; flex-wrap: wrap; align-items: end; justify-content: space-evenly; gap: 1.5rem; padding: 1.5rem 1.25rem 1.1rem; border-radius: var(--radius); background: var(--tray) }
.shelf li { display: grid; justify-items: center; max-width: 12rem; margin: 0; line-height: 1.35; text-align: center; overflow-wrap: anywhere }
.shelf strong { margin-top: .6rem }
.shelf small { color: var(--muted-foreground); font-variant-numeric: tabular-nums }

.left-out li { display: grid; grid-template-columns: 7rem minmax(0, 1fr); align-items: baseline; justify-items: start; gap: .75rem; margin-block: .35rem; overflow-wrap: anywhere }
.left-out span { color: var(--muted-foreground) }
