.tray { display: flex; flex-direction: column; min-width: 0; max-height: calc(100dvh - 7rem); position: sticky; top: 1rem }
header { display: flex; align-items: center; justify-content: space-between; gap: .5rem; min-height: 2.25rem; margin-bottom: .5rem }
h2 { font-size: 1.05rem; margin: 0 }
ul { list-style: none; margin: 0; padding: 3px; overflow: auto; border-radius: var(--radius); background: var(--tray) }
li { margin: 0 }
p { margin: .4rem 0 0; font-size: .85rem }
li button { display: grid; grid-template-columns: 3.6rem minmax(0, 1fr); align-items: center; gap: .5rem; width: 100%; padding: .35rem .5rem; border-radius: calc(var(--radius) - 2px); text-align: start; outline-offset: -2px }
li button:hover { background: color-mix(in srgb, var(--card) 55%, transparent) }
li button[aria-current="true"] { background: var(--card); box-shadow: 0 0 0 1.5px var(--ink) }
li button > span { display: grid; line-height: 1.35 }
.name { overflow: hidden; text-overflow: ellipsis; white-space: nowrap }
small { color: var(--muted-foreground); font-variant-numeric: tabular-nums; white-space: nowrap }
.undetermined { color: var(--caution); font-style: italic }

@media (max-width: 1100px) {
  .tray { position: static }
  ul { display: flex }
  li { flex: 0 0 12.5rem }
}
