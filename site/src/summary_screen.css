.controls { justify-content: space-between; align-items: start; gap: 1rem 2rem }
.controls :global(form) { width: fit-content; max-width: min(100%, 28rem) }
.controls :global(button) { align-self: end }
