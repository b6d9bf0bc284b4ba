.comparison {
  max-width: none;
  padding: .25rem 0 .25rem 1rem;
  border-inline-start: 3px solid var(--primary);
  font-size: 1.0625rem;
  break-inside: avoid;
}
strong { white-space: nowrap }
