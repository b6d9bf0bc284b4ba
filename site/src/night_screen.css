.lanes { display: grid; grid-template-columns: fit-content(25%) 1fr; gap: .25rem .75rem; align-items: center; overflow-wrap: anywhere }
.ticks { grid-column: 2 }
.tall { --band-height: 4.5rem }
