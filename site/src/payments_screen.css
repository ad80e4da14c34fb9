/* So that one long note or name doesn't push every row's buttons out of sight. */
.listings :is(.two-lines > *, .badge) { max-width: 12rem; white-space: normal; overflow-wrap: break-word }
