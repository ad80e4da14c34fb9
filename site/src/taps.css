/* It floats, since a row that moved could put another walker's +1 under a finger. */
.waiting-laps {
  position: fixed;
  z-index: 10;
  inset: 3.75rem .5rem auto;
  display: block;
  max-width: 36rem;
  max-height: 20dvh;
  margin-inline: auto;
  overflow-y: auto;
  overflow-wrap: anywhere;
  box-shadow: 0 .25rem 1rem #0003;

  /* So that it doesn't flash at each tap on a good network. */
  animation: hold-back .5s;
}

.waiting-laps ul { display: flex; flex-wrap: wrap; gap: 0 1.25rem; margin: 0; padding: 0; list-style: none }
.waiting-laps li { margin: 0 }

@keyframes hold-back { from, to { translate: 0 -100dvh } }
