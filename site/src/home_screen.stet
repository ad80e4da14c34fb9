// The first screen, which has the family's walkers.
import avatar { Avatar }
import icons { Icon }
import ../../share/money { dollars }
import ../../src/account
import ../../src/books { Book }
import ../../src/treasury
import ../../src/walkathon
import ../../src/walkers
import ./banner { Banner }
import ./count_status { CountStatus }
import ./layout { Shell }
import ./school_code_panel { SchoolCodePanel }
import ./sums { bills_in, to_collect, total_of }
import ./walker_dialogs { NewWalkerDialog }
import ./wording { laps_text }

view HomeScreen() at "/" in Shell {
  live me = await Server.account.me()
  live poster = await Server.walkathon.poster()
  live totals = await Server.walkathon.totals()
  live family = await Server.books.mine()
  live needs_code = await Server.walkers.needs_code()
  live to_hand_in = await Server.treasury.to_hand_in()
  var is_adding = false

  <Banner poster={@poster} totals={@totals} may_edit={@me.role is :organizer}/>
  if @me.role is :organizer { <SchoolCodePanel/> }
  if @to_hand_in > 0 {
    <p class="alert warning">"You have {dollars(@to_hand_in)} to hand in to the school."</p>
  }
  <header>
    <h2>"Your walkers"</h2>
    <button class="primary" on.click={@is_adding = true}>
      <Icon name={icons.plus}/>"Add a walker"
    </button>
  </header>
  if @family.is_empty() {
    <p class="empty">
      "Add each child who's walking. Brothers and sisters can share this account."
    </p>
  }
  <ul class="walkers">
    for book in @family { <li><WalkerCard book={book}/></li> }
  </ul>
  if @is_adding {
    <NewWalkerDialog needs_code={@needs_code} on.close={@is_adding = false}/>
  }
}

view WalkerCard(book: Book) {
  live sponsors = book.lines.size.with_noun("sponsor", "sponsors")
  live due = to_collect(bills_in(book))

  <a class="card walker" href="/walkers/{book.walker_id}">
    <div class="who">
      <Avatar name={book.profile.name}/>
      <h3>{book.profile.name}</h3>
      <span class="badge">{book.profile.class_name}</span>
    </div>
    <p>
      <strong class="total">{dollars(total_of(book))}</strong>
      <span class="muted basis">"from {@sponsors}, at {laps_text(book.expected_laps)}"</span>
    </p>
    <div class="row">
      <CountStatus book={book}/>
      if @due > 0 {
        <span class="badge warning">"{dollars(@due)} to collect"</span>
      }
      <Icon name={icons.arrow_right} class="end"/>
    </div>
  </a>
}
