.columns { --column-width: 12rem; break-inside: avoid }
.bars { display: grid; grid-template-columns: auto 1fr auto; gap: .4rem .6rem; align-items: center; font-size: .8125rem }
.bars > * { margin: 0 }
.track { border-radius: 3px; background: var(--muted); print-color-adjust: exact }
.track span { display: block; height: .75rem; border-radius: inherit; background: var(--primary) }
.length { text-align: end; font-variant-numeric: tabular-nums }
