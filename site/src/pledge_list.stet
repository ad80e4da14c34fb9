// A walker's promises, and what each comes to.
import fields
import icons { Icon }
import extra/data_table { Query, column }
import ../../share/money { Cents, dollars }
import ../../share/terms { max_pledges }
import ../../src/books { Book, Line }
import ./pledge_dialogs { EditPledgeDialog, NewPledgeDialog }
import ./wording { cap_note, laps_text }

data Row {
  id: Text,
  name: Text,
  contact: Text,
  terms: Text,
  note: Text,
  earned: Cents,
  share: Cents,
}

Row is fields.Fields

fn Row.new(line: Line) -> Row {
  details = line.pledge.details
  Row {
    id: line.pledge.id,
    name: details.name,
    contact: details.contact,
    terms: details.terms.describe(),
    note: cap_note(line),
    earned: line.earned,
    share: line.bill.amount,
  }
}

pub view PledgeList(book: Book) {
  live columns = [
    column("name", "Sponsor", cell_class: "wrap"),
    column("terms", "Promise", sortable: false, cell_class: "wrap"),
    column("earned", "At {laps_text(book.expected_laps)}", cell_class: "wide-only"),
    column("share", "After caps", cell_class: "card-top"),
    data_table.actions_column("Edit"),
  ]
  var query = Query { page_size: max_pledges }
  live rows = book.lines.map(line => Row(line))
  live table = data_table.table(@rows, row => row.id, @columns, @query, on.query: @query = value)
  var is_adding = false
  var editing_id: Text? = none

  <header class="row">
    <h2>"Promises"</h2>
    if book.may_change {
      <button class="primary end screen-only" on.click={@is_adding = true}>
        <Icon name={icons.plus}/>"Add a sponsor"
      </button>
    } else {
      <small class="muted end">"The laps are confirmed, so ask an organizer for any change."</small>
    }
  </header>
  if book.lines.is_empty() {
    <p class="empty">"No sponsors yet. Add the first, and see what each lap would raise."</p>
  } else {
    <data_table.Table table={@table} label="Promises">
      view cell(row, field) {
        match field {
          "name" => <span class="two-lines"><b>{row.name}</b><small>{row.contact}</small></span>
          "terms" => <span class="two-lines">
            <span>{row.terms}</span><small class="cap-note">{row.note}</small>
          </span>
          "earned" => <span class="muted">{dollars(row.earned)}</span>
          "share" => <strong>{dollars(row.share)}</strong>
          else => if book.may_change {
            <button class="ghost icon" aria-label="Edit {row.name}" on.click={@editing_id = row.id}>
              <Icon name={icons.pencil}/>
            </button>
          }
        }
      }
    </data_table.Table>
  }

  if @is_adding {
    <NewPledgeDialog key={book.walker_id} book={book} on.close={@is_adding = false}/>
  }
  if book.lines.first_where(line => line.pledge.id == @editing_id) is some(line) {
    <EditPledgeDialog key={line.pledge.id} pledge={line.pledge} on.close={@editing_id = none}/>
  }
}
