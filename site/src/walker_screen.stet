// One walker's screen.
import icons { Icon }
import ../../src/books
import ../../src/forecast
import ./layout { Shell }
import ./one_more_lap { OneMoreLap }
import ./pledge_list { PledgeList }
import ./walker_dialogs { EditWalkerDialog }
import ./wording { CountStatus, laps_text }

view WalkerScreen(id: Text) at "/walkers/{id}" in Shell {
  live book = await Server.books.one(id)
  live by_lap = await Server.forecast.by_lap(id)
  live profile = @book.profile
  var is_editing = false

  <title>{@profile.name}</title>
  <header>
    <hgroup>
      <h1>{@profile.name}</h1>
      <p class="row">
        <span>"Class {@profile.class_name}, aiming for {laps_text(@profile.lap_goal)}"</span>
        <CountStatus book={@book}/>
      </p>
    </hgroup>
    if @book.may_change {
      <button class="ghost screen-only" on.click={@is_editing = true}>
        <Icon name={icons.pencil}/>"Edit walker"
      </button>
    }
  </header>
  if not @book.lines.is_empty() { <OneMoreLap book={@book} forecast={@by_lap}/> }
  <PledgeList book={@book}/>
  if @is_editing {
    <EditWalkerDialog key={id} book={@book} on.close={@is_editing = false}/>
  }
}
