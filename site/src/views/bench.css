.tools { display: flex; flex-wrap: wrap; align-items: center; gap: .15rem; min-height: 2.25rem; margin-bottom: .5rem }
.end { margin-inline-start: auto }
.hint { margin: 0; padding: .3rem .75rem; border: 1px solid var(--rule); border-bottom: 0; border-radius: var(--radius) var(--radius) 0 0; background: var(--tray); font-size: .82rem; text-align: center }
