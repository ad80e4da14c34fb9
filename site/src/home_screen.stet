// The first screen, which has the family's walkers.
import ../../src/walkers
import ./layout { Layout }

view HomeScreen() at "/" in Layout {
  live family = await Server.walkers.mine()

  <header>
    <h1>"Your walkers"</h1>
    <button on.click={Server.sign_out("/")}>"Sign out"</button>
  </header>
  <ul class="list">
    for walker in @family { <li>{walker.profile.name}</li> }
  </ul>
}
