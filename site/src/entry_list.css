li { align-items: start }
blockquote { max-width: 65ch; margin: .5rem 0 0; color: var(--foreground); white-space: pre-wrap; overflow-wrap: anywhere }
