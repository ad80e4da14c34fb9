.chart { position: relative; display: flex; height: 12rem; margin: 1.75rem .5rem 1.75rem 3.25rem }
.chart span { position: absolute; font-size: .78rem; color: var(--muted-foreground) }
.gridline { position: absolute; inset-inline: 0; border-top: 1px solid var(--border) }
.gridline span { right: calc(100% + .5rem); translate: 0 -50% }

.lap {
  position: relative;
  display: flex;
  flex: 1;
  flex-direction: column;
  align-items: center;
  justify-content: end;
  min-width: 0;
  cursor: pointer;
}

.lap, .legend { --bar: var(--track); print-color-adjust: exact }
.lap.done { --bar: color-mix(in oklab, var(--track) 38%, var(--card)) }
.lap.next { --bar: light-dark(var(--grass), #3fb878) }
.lap.next, .lap:hover { background: color-mix(in oklab, var(--sun) 28%, transparent) }
.lap svg { width: 76%; height: 100% }
.raised { fill: var(--bar); background: var(--bar) }
.moved { fill: #8fb8de; background: #8fb8de }
.done .moved { opacity: .45 }
.tick { top: calc(100% + .25rem) }

.chart .goal {
  inset: -1.5rem 0 0 auto;
  padding-right: .3rem;
  border-right: 1.5px dashed var(--muted-foreground);
  font-weight: 600;
  pointer-events: none;
}

.legend { display: flex; flex-wrap: wrap; gap: .25rem 1.25rem; padding: 0; font-size: .85rem }
.legend li { display: flex; align-items: baseline; gap: .4rem; margin: 0; color: var(--muted-foreground) }
.legend i { flex: none; width: .75rem; height: .75rem; border-radius: 2px }
