.one-more-lap { display: flex; flex-wrap: wrap; padding: 0; overflow: hidden }

.headline {
  display: grid;
  flex: 1 1 15rem;
  align-content: center;
  gap: .5rem;
  padding: 1.5rem;
  background: var(--wash);
}

.gain { font-size: 3.25rem; line-height: 1; color: light-dark(var(--grass), #5fd396) }
.plot { flex: 5 1 28rem; min-width: 0; padding: 1rem 1.25rem }
.try { display: flex; flex-wrap: wrap; align-items: center; gap: .5rem 1rem; margin-top: 1rem }
.try b { min-width: 6.5rem }
.try input { flex: 1 1 9rem; width: auto }
