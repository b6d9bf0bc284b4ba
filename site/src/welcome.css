.welcome {
  display: grid;
  grid-template-columns: repeat(auto-fit, minmax(min(20rem, 100%), 1fr));
  gap: 2rem 3rem;
  place-content: center;
  align-items: center;
  max-width: 60rem;
  min-height: 90dvh;
  margin-inline: auto;
  padding: 1.5rem;
}
.welcome h1 { font-size: clamp(1.75rem, 5vw, 2.5rem) }
.lead { font-size: 1.125rem }
figure { --band-height: 4rem; margin: 0 }
figcaption { margin-top: .5rem }
