.row-link { color: var(--primary-text); text-decoration: underline; white-space: normal; overflow-wrap: anywhere }
