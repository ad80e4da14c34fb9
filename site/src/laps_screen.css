.laps { font-size: 1.25rem }

/* On a phone at the trackside, the walkers matter more than the totals. */
@media (width < 48rem) {
  .stats { display: grid; grid-template-columns: repeat(4, 1fr); gap: 0 .5rem }
  .stats dt { font-size: .75rem }
  .stats dd { font-size: 1.25rem }
}
