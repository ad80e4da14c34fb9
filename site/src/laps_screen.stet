// The marshal's screen, which lists every walker and their count.
import calls
import extra/data_table { DataTable, FilterOption, column }
import widgets/dialog { Dialog }
import ../../src/laps { DeskRow, Stage, Tally }
import ./confirm_class { ConfirmClass }
import ./layout { Field, Shell }
import ./taps
import ./wording { laps_text }

table label_of(stage: Stage) -> Str {
  :not_counted => "Not counted"
  :counting    => "To confirm"
  :confirmed   => "Confirmed"
}

view LapsScreen() at "/laps" in Shell {
  live rows = await Server.laps.desk()
  live stages = Stage.all.map(it => FilterOption { value: it.name, label: label_of(it) })
  live columns = [
    column("tally.name", "Walker"),
    column("class_name", "Class", filter: true),
    column("tally.laps", "Laps", cell_class: "card-top", searchable: false),
    column("tally.stage", "Status", options: @stages),
    data_table.actions_column("Count", width: 280),
  ]
  live table =
    data_table.table(@rows, row => row.tally.walker_id, @columns, default_sort: "tally.name")
  live chosen_class: Text? = if @table.shown_query.filter_values("class_name") is [only] {
    only
  } else {
    none
  }

  var entering_for: Text? = none

  <title>"Lap desk"</title>
  <hgroup>
    <h1>"Lap desk"</h1>
    <p>"Tap +1 as walkers pass, or enter the total from their card. Confirm anyone absent at 0."</p>
  </hgroup>
  <dl class="stats">
    <div>
      <dt>"Laps walked"</dt><dd>{@rows.sum(row => Int(row.tally.laps else 0)).with_commas()}</dd>
    </div>
    for stage in Stage.all key stage {
      <div><dt>{label_of(stage)}</dt><dd>"{@rows.count(row => row.tally.stage == stage)}"</dd></div>
    }
  </dl>
  <DataTable table={@table} label="Walkers" empty="Nobody has signed up to walk yet.">
    view buttons() { <ConfirmClass class_name={@chosen_class} rows={@rows}/> }
    view cell(row, field) {
      match field {
        "tally.laps" => <strong class="laps">
          if row.tally.laps is some(count) { "{count}" } else { "–" }
        </strong>
        "tally.stage" => <Status row={row}/>
        "actions" if row.is_own => <small class="muted">"Another marshal counts your walker"</small>
        "actions" => <Buttons tally={row.tally} on.enter={@entering_for = row.tally.walker_id}/>
        else => "{@table.cell_text(row, field)}"
      }
    }
  </DataTable>
  if @rows.first_where(row => row.tally.walker_id == @entering_for) is some(row) {
    <EntryDialog key={row.tally.walker_id} tally={row.tally} on.close={@entering_for = none}/>
  }
}

view Status(row: DeskRow) {
  live stage = row.tally.stage
  live waiting = taps.waiting_for(row.tally.walker_id)

  if @waiting > 0 {
    <span class="status warning">"{laps_text(@waiting)} waiting"</span>
  } else {
    <span class="status" class.success={@stage is :confirmed} class.warning={@stage is :counting}>
      if @stage is :confirmed { "Confirmed by {row.counted_by}" } else { {label_of(@stage)} }
    </span>
  }
}

view Buttons(tally: Tally, on.enter) {
  live decision = calls.deciding_on(tally)
  live is_waiting = taps.waiting_for(tally.walker_id) > 0

  <div class="row-buttons">
    if tally.stage is :confirmed {
      <button
        class="ghost"
        aria-label="Reopen {tally.name}"
        on.click={await Server.laps.reopen(@decision.seen)}
      >
        "Reopen"
      </button>
    } else {
      <button aria-label="+1 lap for {tally.name}" on.click={taps.add(tally)}>"+1"</button>
      <button aria-label="Enter laps for {tally.name}" disabled={@is_waiting} on.click={on.enter()}>
        "Enter laps"
      </button>
      <button
        aria-label="Confirm {tally.name}"
        disabled={tally.laps is none or @is_waiting}
        on.click={await Server.laps.confirm(@decision.seen)}
      >
        "Confirm"
      </button>
    }
  </div>
}

view EntryDialog(tally: Tally, on.close) {
  live decision = calls.deciding_on(tally)

  <Dialog aria-label="Lap count" on.close={on.close()}>
    <form
      on.submit={
        await Server.laps.enter(@decision.seen, form)
        await on.close()
      }
    >
      <hgroup>
        <h2>"How far did {tally.name} walk?"</h2>
        if tally.laps is some(count) { <p>"{count.with_noun("lap", "laps")} counted so far"</p> }
      </hgroup>
      <Field
        label="Laps completed"
        name="laps"
        inputmode="numeric"
        autocomplete="off"
        required
        autofocus
      />
      <footer>
        <button type="button" class="ghost" on.click={on.close()}>"Cancel"</button>
        <button name="is_final" value="false">"Save"</button>
        <button name="is_final" value="true" class="primary">"Save and confirm"</button>
      </footer>
    </form>
  </Dialog>
}
