.points { display: flex; flex-wrap: wrap; align-items: start; gap: 1rem }
form { flex: 20 1 12rem; display: grid; justify-items: start; gap: .5rem; margin: 0 }
label { width: 100% }
textarea { max-height: 14rem; font-variant-numeric: tabular-nums }
p { margin: 0; font-size: .9rem }
.listing { flex: 1 1 23rem; min-width: 0 }
.listing { padding-inline: .625rem; border: 1px solid var(--rule); border-radius: var(--radius); overflow: hidden; background: var(--background) }
.listing :global(td) { padding-block: .2rem }
.listing :global(td:has(input)) { padding-inline: .2rem }
input { width: 100%; min-width: 0; height: 1.9rem; min-height: 0; padding: 0 .3rem; border-color: var(--rule); text-align: end; font-variant-numeric: tabular-nums }
