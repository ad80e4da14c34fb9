// The first screen, which has the family's walkers.
import ../../src/books
import ./layout { Shell }

view HomeScreen() at "/" in Shell {
  live family = await Server.books.mine()

  <header>
    <h1>"Your walkers"</h1>
  </header>
  <ul class="list">
    for walker in @family { <li>{walker.profile.name}</li> }
  </ul>
}
