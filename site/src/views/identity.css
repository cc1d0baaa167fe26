.identity { display: grid; grid-template-columns: minmax(0, 1fr) minmax(0, 1fr) auto; align-items: end; gap: .5rem }
label { margin: 0; font-size: .85rem; gap: 0 }
label :global(input) { width: 100%; min-width: 0; margin-top: .25rem }
