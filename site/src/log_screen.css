.entry-form :global(.draft button:not(:last-child)) { margin-inline-end: .5rem }
