@import "stet/look";

/* The colors are a school running track's: red lanes, a green infield and the sun. */
@palette { color: #c2410c; gray: warm }

:root {
  --radius: .75rem;
  --font-size: 15px;
  --font-heading: ui-rounded, var(--font-sans);
  --track: #cf5226;
  --grass: #1f7a4a;
  --sun: #ffd449;
  --wash: color-mix(in oklab, var(--sun) 14%, var(--background));
}

h1 { font-weight: 750; overflow-wrap: anywhere }
main.flow { row-gap: 1.4rem }
.hint { display: block; margin-top: .3rem; color: var(--muted-foreground) }
.field-pair { display: grid; grid-template-columns: 1fr 1fr; gap: 1rem }
.field-pair > * { min-width: 0 }
.short-form { max-width: 28rem }
@media print { .screen-only { display: none !important } }
@media screen { .print-only { display: none } }

/* A long question scrolls by itself, so that its start and its buttons both show. */
[role=alertdialog] p { max-height: 50dvh; overflow-y: auto }
[role=alertdialog], [data-kind] { overflow-wrap: anywhere }

/* What goes in a table's cells. */
.row-buttons { display: flex; justify-content: end; gap: .5rem }
.two-lines { display: grid }
.two-lines small { color: var(--muted-foreground); font-weight: 400 }

.sign-in { width: 100%; max-width: 24rem; margin-inline: auto }
.signed-out { visibility: hidden }
.sign-in-again { width: 26rem; border: 0; background: none; box-shadow: none }
.sign-in-again[open] { display: grid; gap: 1rem }
.sign-in-again > .row { order: -1 }
.sign-in-again::backdrop { background: var(--background) }
fieldset[name=code] { display: contents }
