li { align-items: start }
blockquote { max-width: 65ch; margin: .5rem 0 0; padding-inline-start: .75rem; border-inline-start: 3px solid var(--border); color: var(--foreground); white-space: pre-wrap; overflow-wrap: anywhere }
