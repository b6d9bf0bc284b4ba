.timer { border-color: var(--primary) }
.timer p { flex: 1 1 14rem; max-width: none }
