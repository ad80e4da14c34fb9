.standing { display: flex; align-items: center; justify-content: space-between; gap: .5rem 1rem }

@media (width < 48rem) {
  .standing { flex-wrap: wrap; margin-top: .25rem }
}
