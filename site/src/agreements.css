.week { display: grid; gap: .5rem; grid-template-columns: repeat(auto-fill, minmax(min(13rem, 100%), 1fr)) }
.week > div { padding: .5rem .75rem; border-radius: var(--radius); background: var(--muted) }
.week dd { margin: 0; font-weight: 600 }

.hours-row { display: grid; gap: .25rem .75rem; align-items: center; min-height: 2.25rem; grid-template-columns: 10rem 9rem auto 9rem; justify-content: start }

@media (width < 40rem) {
  .hours-row { grid-template-columns: 1fr auto 1fr }
  .hours-row > label { grid-column: 1 / -1 }
}
