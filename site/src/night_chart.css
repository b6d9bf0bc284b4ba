.chart { display: grid; grid-template-columns: auto 1fr auto; column-gap: .75rem; font-variant-numeric: tabular-nums }
.with-prompt { grid-template-columns: auto 1fr auto auto }
.heading, .night { display: grid; grid-column: 1 / -1; grid-template-columns: subgrid; align-items: center }
.night { padding-block: 2px; border-radius: 4px; color: inherit; text-decoration: none; break-inside: avoid }
.night:hover { background: var(--accent) }
.date > span { display: inline-block; min-width: 2.2em }
.total, .prompt, .heading small { text-align: end }
.total:not(.muted) { font-weight: 600 }

@media (width < 40rem) { .chart { column-gap: .4rem; font-size: .75rem } }
