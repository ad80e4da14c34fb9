// The top of the first screen, which has the walkathon's date and the school's progress.
import editing { Draft }
import icons { Icon }
import locale
import time
import widgets/dialog { Dialog }
import ../../share/money { short_dollars }
import ../../src/walkathon { Poster, Totals }
import ./layout { Field, FormButtons }
import ./track { Track }

pub view Banner(poster: Poster, totals: Totals, may_edit: Bool) {
  var is_editing = false
  live verb = if totals.is_final { "raised" } else { "expected" }

  <div class="banner">
    <div class="stack about">
      <hgroup>
        <h1>{poster.name}</h1>
        if poster.day is some(day) { <When day={day}/> }
      </hgroup>
      <ul class="figures">
        <Figure count={totals.walkers} one="walker" many="walkers"/>
        <Figure count={totals.sponsors} one="sponsor" many="sponsors"/>
        <Figure count={totals.laps} one="lap walked" many="laps walked"/>
      </ul>
      if may_edit {
        <p>
          <button class="small" on.click={@is_editing = true}>
            <Icon name={icons.pencil}/>"Set name, date and goal"
          </button>
        </p>
      }
    </div>
    <Track percent={poster.goal.map(goal => totals.pledged * 100 / goal.units) else 0}>
      <strong>{short_dollars(totals.pledged)}</strong>
      <small>
        if poster.goal is some(goal) { "{@verb} of {short_dollars(goal.units)}" } else { {@verb} }
      </small>
    </Track>
  </div>
  if @is_editing {
    <PosterDialog poster={poster} on.close={@is_editing = false}/>
  }
}

view Figure(count: Int, one: Str, many: Str) {
  <li><b>{count.with_commas()}</b>" {if count == 1 { one } else { many }}"</li>
}

pub view When(day: time.Date) {
  var today = locale.local_date(Clock.now())

  task keep_date {
    loop {
      await sleep(1m)
      @today = locale.local_date(Clock.now())
    }
  }

  <p class="row when">
    <span>{locale.date(day, style: :full)}</span>
    if @today is some(date) and countdown(time.days_between(date, day)) is some(words) {
      <span class="badge primary">{words}</span>
    }
  </p>
}

fn countdown(days: Int) -> Text? {
  match days {
    0 => "Today!"
    1 => "Tomorrow"
    else => if days > 0 { "In {days.with_commas()} days" } else { none }
  }
}

view PosterDialog(poster: Poster, on.close) {
  var draft = Draft.of(poster)

  <Dialog aria-label="The walkathon" on.close={on.close()}>
    <form
      edits={edit @draft}
      key={1}
      on.submit={
        await Server.walkathon.update(form)
        await on.close()
      }
    >
      <h2>"About the walkathon"</h2>
      <Field label="Name" value={edit @draft.name} required/>
      <div class="field-pair">
        <Field label="Date" type="date" value={edit @draft.day}/>
        <Field label="Goal ($)" inputmode="decimal" value={edit @draft.goal}/>
      </div>
      <FormButtons submit="Save" on.cancel={on.close()}/>
    </form>
  </Dialog>
}
