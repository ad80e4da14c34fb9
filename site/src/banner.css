.banner {
  display: flex;
  flex-wrap: wrap;
  align-items: center;
  justify-content: center;
  gap: 1.25rem 2rem;
  padding: clamp(1.25rem, 3vw, 2.25rem);
  border-radius: 1.25rem;
  background: var(--wash);
}

.about { flex: 1 1 20rem }
h1 { font-size: clamp(1.6rem, 4vw, 2.4rem) }
.figures { display: flex; flex-wrap: wrap; gap: .5rem 2rem; padding: 0; list-style: none }
.figures li { margin: 0; color: var(--muted-foreground) }
.figures b { display: block; font-size: 1.5rem; line-height: 1.2; color: var(--foreground) }
