// Confirming a whole class at the lap desk.
import calls { Seen }
import widgets/dialog
import widgets/toasts
import ../../src/laps { ClassTally, DeskRow }
import ./taps
import ./wording { all_names_text, laps_text }

// `class_name` is none unless just one class is chosen. Draw this even then, since a request that's
// on its way would end with the view, and nobody would be told its answer.
pub view ConfirmClass(class_name: Text?, rows: List<DeskRow>) {
  live unconfirmed = rows.filter(it => it.class_name == class_name and is_unconfirmed(it))

  action confirm(chosen: Text) {
    skip if running

    var refusal = ""
    loop {
      walkers = (await Server.laps.desk()).filter(it => it.class_name == chosen)
      if not walkers.any(may_confirm) {
        return toasts.show("{refusal}There's nobody left for you to confirm.")
      }

      // A lap may have been tapped while the class was being fetched.
      if walkers.any(has_waiting_laps) {
        return toasts.show("Class {chosen} has laps waiting, so it can't be confirmed yet.")
      }

      detail = "{refusal}{question(walkers)}"
      if not await dialog.confirm("Confirm class {chosen}?", detail: detail, accept: "Confirm") {
        return
      }

      // allow(unchecked-edit): this is the copy that the question showed, which no refresh changes.
      seen = Seen.of(ClassTally { class_name: chosen, tallies: walkers.map(it => it.tally) })
      count = await Server.laps.confirm_class(seen) catch e {
        if e.code != "changed_elsewhere" { fail e }
        refusal = "{e.message} "
        continue
      }

      confirmed = count.with_noun("walker was", "walkers were")
      return toasts.show("{confirmed} confirmed in class {chosen}.", kind: :success)
    }
  }

  if class_name is some(name) {
    if @unconfirmed.any(may_confirm) {
      <button
        class="primary"
        aria-busy={confirm.running}
        disabled={@unconfirmed.any(has_waiting_laps)}
        on.click={confirm(name)}
      >
        "Confirm class {name}"
      </button>
    } else if not @unconfirmed.is_empty() {
      <small class="muted">{own_walkers_text(@unconfirmed)}</small>
    }
  }
}

fn is_unconfirmed(row: DeskRow) -> Bool { row.tally.stage is not :confirmed }

fn may_confirm(row: DeskRow) -> Bool { is_unconfirmed(row) and not row.is_own }

fn has_waiting_laps(row: DeskRow) -> Bool { taps.waiting_for(row.tally.walker_id) > 0 }

fn question(walkers: [DeskRow]) -> Text {
  open = walkers.filter(may_confirm)
  laps = open.sum(it => Int(it.tally.laps else 0))
  var text =
    "This confirms {open.size.with_noun("walker", "walkers")}, with {laps_text(laps)} in all."
  own = walkers.filter(it => it.is_own and is_unconfirmed(it))
  if not own.is_empty() { text.add(" {own_walkers_text(own)}") }
  absent = open.filter(it => it.tally.laps is none)
  if not absent.is_empty() { text.add(" Absent, and getting 0 laps: {names_of(absent)}.") }
  text
}

fn own_walkers_text(own: [DeskRow]) -> Text {
  "Another marshal has to confirm {names_of(own)}, from your own account."
}

fn names_of(rows: [DeskRow]) -> Text { all_names_text(rows.map(it => it.tally.name).sorted()) }
