output { padding: .5rem .75rem; border-radius: var(--radius); background: var(--muted) }
textarea { min-height: 5.5rem }

.severities { display: grid; gap: .5rem; grid-template-columns: repeat(auto-fit, minmax(13rem, 1fr)) }
.severities label { padding: .75rem; border: 1px solid var(--border); border-radius: var(--radius); cursor: pointer }
.severities label:has(:checked) { border-color: var(--primary); background: var(--accent) }
.severities span { display: grid }

@media (width < 40rem) {
  .fields { grid-template-columns: 1fr 1fr }
  .fields > :global(:first-child) { grid-column: 1 / -1 }
}
