.balance { margin: .5rem 0 0 }
.credit { display: flex; align-items: start; justify-content: space-between; gap: .5rem; margin-top: .5rem }
.credit small { max-width: 16rem; white-space: normal; overflow-wrap: anywhere }
