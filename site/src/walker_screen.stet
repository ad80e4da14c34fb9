// One walker's screen.
import icons { Icon }
import ../../src/books
import ./layout { Shell }
import ./pledge_list { PledgeList }
import ./walker_dialogs { EditWalkerDialog }
import ./wording { CountStatus, laps_text }

view WalkerScreen(id: Text) at "/walkers/{id}" in Shell {
  live book = await Server.books.one(id)
  live profile = @book.profile
  var is_editing = false

  <title>{@profile.name}</title>
  <header>
    <hgroup>
      <h1>{@profile.name}</h1>
      <p class="row">
        <span>"Class {@profile.class_name}, aiming for {laps_text(@profile.lap_goal)}"</span>
        <CountStatus book={@book}/>
      </p>
    </hgroup>
    if @book.may_change {
      <button class="ghost screen-only" on.click={@is_editing = true}>
        <Icon name={icons.pencil}/>"Edit walker"
      </button>
    }
  </header>
  <PledgeList book={@book}/>
  if @is_editing {
    <EditWalkerDialog key={id} book={@book} on.close={@is_editing = false}/>
  }
}
