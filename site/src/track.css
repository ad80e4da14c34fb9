.track { display: grid; place-items: center; width: min(20rem, 100%) }
.track > * { grid-area: 1 / 1 }
svg { width: 100%; height: auto }
.lanes { fill: var(--track) }
.line { fill: none; stroke: #fff8; stroke-width: 1.2 }
.grass { fill: var(--grass); stroke: #fff; stroke-width: 2 }
.finish { stroke: #fff; stroke-width: 5; stroke-dasharray: 4 4 }
.walked { fill: none; stroke: var(--sun); stroke-width: 10; stroke-linecap: round }
.infield { display: grid; color: #fff; text-align: center; line-height: 1.25 }
.infield :global(strong) { font-size: 1.5rem }
