// One walker's screen.
import icons { Icon }
import widgets/tabs
import ../../src/books
import ../../src/forecast
import ./collection_list { CollectionList }
import ./count_status { CountStatus }
import ./layout { Shell }
import ./one_more_lap { OneMoreLap }
import ./pledge_list { PledgeList }
import ./walker_dialogs { EditWalkerDialog }
import ./wording { laps_text }

type Part = promises | collection

view WalkerScreen(id: Text, edit show: Part? = none) at "/walkers/{id}" in Shell {
  live book = await Server.books.one(id)
  live by_lap = await Server.forecast.by_lap(id)
  live profile = @book.profile
  var is_editing = false

  // This is chosen once, so that a marshal's confirmation doesn't take away a form that's open.
  var first_part: Part = if @book.is_confirmed { :collection } else { :promises }
  live part = @show else @first_part

  <title>{@profile.name}</title>
  <header>
    <hgroup>
      <h1>{@profile.name}</h1>
      <p class="row">
        <span>"Class {@profile.class_name}, aiming for {laps_text(@profile.lap_goal)}"</span>
        <CountStatus book={@book}/>
      </p>
    </hgroup>
    if @book.may_change {
      <button class="screen-only" style.flex="none" on.click={@is_editing = true}>
        <Icon name={icons.pencil}/>"Edit walker"
      </button>
    }
  </header>
  <tabs.Tabs
    id="book"
    class="screen-only"
    aria-label="Pledge book"
    items={Part.all}
    selected={@part}
    on.select={@show = value}
  >
    view label(item) {
      if item is :promises { "Promises" } else { "Collection list" }
    }
  </tabs.Tabs>
  <tabs.Panel id="book" class="stack" style.gap="1.5rem">
    match @part {
      :promises => {
        if not @book.lines.is_empty() { <OneMoreLap book={@book} forecast={@by_lap}/> }
        <PledgeList book={@book}/>
      }
      :collection if @book.is_confirmed => <CollectionList book={@book}/>
      :collection => <p class="empty">
        "The list will be here once a marshal has confirmed {@profile.name}'s laps."
      </p>
    }
  </tabs.Panel>
  if @is_editing {
    <EditWalkerDialog key={id} book={@book} on.close={@is_editing = false}/>
  }
}
