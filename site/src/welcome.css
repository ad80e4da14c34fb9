.welcome {
  display: grid;
  grid-template-columns: repeat(auto-fit, minmax(min(20rem, 100%), 1fr));
  align-content: center;
  align-items: center;
  gap: 2rem 3rem;
  max-width: 60rem;
  min-height: 100dvh;
  margin-inline: auto;
  padding: 1.5rem;
}

h1 { font-size: clamp(1.9rem, 5vw, 2.6rem) }
ol { display: grid; gap: .4rem; padding-inline-start: 1.25rem; font-size: clamp(.95rem, 2vw, 1.1rem); color: var(--muted-foreground) }
li::marker { color: var(--primary-text); font-weight: 700 }
