.headline {
  display: flex;
  flex-wrap: wrap;
  align-items: center;
  gap: .5rem 2rem;
  max-width: none;
  padding: 1.5rem;
  border-radius: var(--radius);
  background: #241f52;
  color: #e9e7fb;
}
.headline strong { color: #f4d390; font: 700 2.75rem/1.1 var(--font-heading) }
.headline span { flex: 1 1 16rem; font-size: 1.125rem }
.headline .prompt { flex: 0 1 auto; font-size: 1rem }
.headline b { display: block; font: 700 1.75rem/1.2 var(--font-heading) }

@media print {
  .headline { padding: .5rem 0; background: none }
  .headline, .headline strong { color: inherit }
  .method { break-inside: avoid }
}
