.controls { justify-content: space-between; align-items: start; gap: 1rem 2rem }
form { width: fit-content; max-width: min(100%, 28rem) }
button { align-self: end }
