.marking { display: grid; grid-template-columns: repeat(auto-fit, minmax(min(100%, 20rem), 1fr)); gap: 1rem 2.5rem; padding: .9rem 1rem; border: 1px solid var(--rule); border-radius: var(--radius); background: var(--paper) }
h3 { margin: 0 0 .5rem; font: 600 1.25rem var(--font-heading) }
p { margin: 0 }
.stack, .row { --gap: .5rem }
.stack { grid-template-columns: minmax(0, 1fr) }

/* What the MultiSelect says to a screen reader is unseen, but a long label in it would widen the page. */
.marking { position: relative; overflow-x: clip }

.wares button { display: block; max-width: 100%; overflow: hidden; text-overflow: ellipsis }
