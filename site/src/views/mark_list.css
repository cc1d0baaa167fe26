ul { list-style: none; margin: 0; padding: 0; overflow: auto }
li { display: flex; align-items: center; justify-content: space-between; gap: .5rem; margin: 0; padding-block: .25rem; font-size: .9rem; overflow-wrap: anywhere }
.mark-row + .mark-row { border-top: 1px solid var(--rule) }
li > button { flex: none; outline-offset: -2px }
p { margin: 0 }
.link { font-size: inherit }
.objection { color: var(--caution) }

@media screen {
  ul { max-height: 16rem }
}
