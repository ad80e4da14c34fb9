// The organizer's list of every walker, and what each has raised and collected.
import browser
import icons { Icon }
import extra/data_table { DataTable, column }
import ../../share/money { dollars }
import ../../src/reports
import ./layout { Shell }

view AllWalkersScreen() at "/all-walkers" in Shell {
  live everyone = await Server.reports.by_walker()
  live columns = [
    column("name", "Walker", also_shows: ["family"]),
    column("class_name", "Class", filter: true, cell_class: "card-top"),
    column("laps", "Laps", searchable: false),
    column("sponsors", "Sponsors", cell_class: "wide-only", searchable: false),
    column("raised", "Expected", searchable: false),
    column("collected", "Collected", searchable: false),
    column("due", "To collect", searchable: false),
  ]
  live table = data_table.table(@everyone, walker => walker.id, @columns, default_sort: "-raised")
  live shown = @table.matching_rows()

  <title>"All walkers"</title>
  <header>
    <hgroup><h1>"All walkers"</h1><p>"Choose a class to see its totals."</p></hgroup>
    <button
      on.click={
        sheet = await Server.reports.spreadsheet()
        Files.download(File([sheet], "pledges.csv"))
      }
    >
      <Icon name={icons.download}/>"Download spreadsheet"
    </button>
  </header>
  <dl class="stats">
    <div><dt>"Laps walked"</dt><dd>{@shown.sum(it => it.laps else 0).with_commas()}</dd></div>
    <div><dt>"Expected"</dt><dd>{dollars(@shown.sum(it => it.raised))}</dd></div>
    <div><dt>"Collected"</dt><dd>{dollars(@shown.sum(it => it.collected))}</dd></div>
    <div><dt>"To collect"</dt><dd>{dollars(@shown.sum(it => it.due))}</dd></div>
  </dl>
  <DataTable table={@table} label="Walkers" empty="Nobody has signed up to walk yet.">
    view cell(walker, field) {
      match field {
        "name" => <span class="two-lines">
          <a class="row-link" href="/walkers/{walker.id}">{walker.name}</a>
          <small>"Added by {walker.family}"</small>
        </span>
        "raised" => <strong>{dollars(walker.raised)}</strong>
        "collected" => "{dollars(walker.collected)}"
        "due" => "{dollars(walker.due)}"
        else => "{@table.cell_text(walker, field)}"
      }
    }
  </DataTable>
}
