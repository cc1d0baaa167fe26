.error-field, label { display: flex; align-items: center; gap: .35rem; margin: 0; white-space: nowrap; font-size: .9rem }
label input { width: 3.6rem; min-width: 0; padding-inline: .4rem; text-align: center; font-variant-numeric: tabular-nums }
[type="range"] { width: 7rem; min-width: 0; margin-inline: .4rem .75rem }
