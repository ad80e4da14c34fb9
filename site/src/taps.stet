// Taps on +1, which wait here until the server says what became of each. They go on being sent
// from any screen, but are lost with the tab.
import notices
import page
import widgets/toasts
import ../../share/walking { max_laps }
import ../../src/laps { Tally, TapId }
import ./wording { laps_text }

data Tap { id: TapId, walker_id: Text, name: Text }

var waiting: List<Tap> = []

// Why the last try failed, if waiting for the network won't help, as after an upgrade.
var fault: Text? = none

pub fn add(tally: Tally) {
  @waiting.push(Tap { id: page.uuid(), walker_id: tally.walker_id, name: tally.name })
}

pub fn waiting_for(walker_id: Str) -> Int { @waiting.count(it => it.walker_id == walker_id) }

// This takes one walker at a time, so that their refused laps get one notice, and shows those as
// waiting until then. It's a task because Stet takes an action's call for a press, and stops the
// press after one whose reply was lost.
task send_all {
  loop {
    await until not @waiting.is_empty()
    Tap { walker_id, name, .. } = copy @waiting[0]
    var refused = List<Text>(), reason = ""
    loop {
      next = @waiting.first_where(it => it.walker_id == walker_id and not refused.has(it.id))
      tap = copy (next else break)
      if await send(tap) is some(why) {
        refused.push(tap.id)
        reason = why
      } else {
        @waiting.retain(it => it.id != tap.id)
      }
    }

    @waiting.retain(it => not refused.has(it.id))
    if not refused.is_empty() {
      laps = refused.size.with_noun("lap wasn't", "laps weren't")
      toasts.show("{laps} counted for {name}. {reason}", kind: :error, duration: 0s)
    }
  }
}

// Tries until there's an answer. Returns why the lap was refused, or none if it was counted.
fn send(tap: Tap) -> Text? {
  loop {
    fate = await Server.laps.add_one(tap.walker_id, tap.id) catch e {
      if e.kind is :forbidden | :not_found { return e.message }
      @fault = if e.fault is none { none } else { e.message }
      await sleep(2s)
      continue
    }

    // After an outage Stet says "saved after all", even if what was saved is a refusal.
    for notice in notices.all.filter(it => it.kind is :saved) { notice.choose(:dismiss) }
    @fault = none
    return match fate {
      :counted => none
      :already_confirmed => "Their count was already confirmed."
      :over_the_limit => "A count can't go over {max_laps} laps."
    }
  }
}

pub view WaitingLaps() {
  live names = Map.of(@waiting, it => (it.walker_id, it.name))

  if not @waiting.is_empty() {
    <aside class="waiting-laps alert warning screen-only" role="status">
      <b>"Keep this desk open. These laps are waiting to be saved:"</b>
      <ul>
        for walker_id, name in @names key walker_id {
          <li>"{laps_text(waiting_for(walker_id))} for {name}"</li>
        }
      </ul>
      if @fault is some(message) { <p>{message}</p> }
    </aside>
  }
}
