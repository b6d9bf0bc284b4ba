article { max-width: 32rem }
.week { margin: 0 }
.week > div { display: flex; justify-content: space-between; padding-block: .5rem; border-top: 1px solid var(--border) }
.week dt { font-size: inherit }
.week dd { margin: 0; font-weight: 600; font-variant-numeric: tabular-nums }

.hours-row { display: grid; gap: .25rem .75rem; align-items: center; min-height: 2.25rem; grid-template-columns: 10rem auto auto auto; justify-content: start }

@media (width < 40rem) {
  .hours-row { grid-template-columns: auto auto auto }
  .hours-row > label { grid-column: 1 / -1 }
}
