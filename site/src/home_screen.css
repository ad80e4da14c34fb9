.walkers {
  display: grid;
  grid-template-columns: repeat(auto-fill, minmax(min(19rem, 100%), 1fr));
  gap: 1rem;
  padding: 0;
  list-style: none;
}

.walker { display: grid; gap: 1rem; height: 100%; color: inherit; text-decoration: none }
.walker:hover { border-color: var(--primary) }
.who { display: flex; align-items: center; gap: .6rem }
.who h3 { flex: 1; margin: 0; font-size: 1.1rem; overflow-wrap: anywhere }
.total { display: block; font-size: 2rem; line-height: 1.2 }
