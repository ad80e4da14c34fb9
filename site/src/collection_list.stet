// Who owes a walker what, with a button to record each payment.
import fields
import icons { Icon }
import extra/data_table { Query, column }
import widgets/toasts
import ../../share/money { Cents, dollars }
import ../../share/terms { max_pledges }
import ../../src/billing { BillStanding }
import ../../src/books { Book, Line }
import ../../src/collecting { Balance, OwnBill }
import ./bills { Credits, PayButton, StandingBadge }
import ./payment_dialog { Choice, PaymentDialog, one_bill }
import ./sums { bills_in, is_payable, to_collect }
import ./wording { cap_note, first_three_names_text, laps_text }

data Row { line: Line, name: Text, amount: Cents, standing: BillStanding }

Row is fields.Fields

fn Row.new(line: Line) -> Row {
  Row {
    line,
    name: line.pledge.details.name,
    amount: line.bill.amount,
    standing: line.bill.standing,
  }
}

pub view CollectionList(book: Book) {
  live columns = [
    column("name", "Sponsor", cell_class: "wrap"),
    column("working", "How it adds up", cell_class: "wrap", has_data: false),
    column("amount", "Owes", cell_class: "card-top"),
    column("standing", "Status"),
  ]
  live rows = book.lines.map(line => Row(line))
  live waiting = @rows.filter(row => row.standing is :waiting).sum(row => row.amount)
  var query = Query { page_size: max_pledges }
  live table =
    data_table.table(@rows, row => row.line.pledge.id, @columns, @query, on.query: @query = value)
  var paying_id: Text? = none

  <dl class="stats">
    <div><dt>"To collect"</dt><dd>{dollars(to_collect(bills_in(book)))}</dd></div>
    <div><dt>"Collected"</dt><dd>{dollars(book.lines.sum(it => it.bill.paid))}</dd></div>
    <div><dt>"Waiting for counts"</dt><dd>{dollars(@waiting)}</dd></div>
  </dl>
  <data_table.Table
    table={@table}
    label="Collection list"
    empty="There are no promises to collect."
  >
    view cell(row, field) {
      match field {
        "name" => <span class="two-lines">
          <b>{row.name}</b><small>{row.line.pledge.details.contact}</small>
        </span>
        "working" => <span class="two-lines">
          <span>{working(row.line, book.expected_laps)}</span><small>{cap_note(row.line)}</small>
        </span>
        "amount" if row.standing is :waiting => <span class="muted">
          "about {dollars(row.amount)}"
        </span>
        "amount" => <strong>{dollars(row.amount)}</strong>
        else => <Status book={book} line={row.line} on.pay={@paying_id = row.line.pledge.id}/>
      }
    }
  </data_table.Table>
  <p class="screen-only">
    <button on.click={Window.print()}><Icon name={icons.printer}/>"Print this list"</button>
  </p>
  if book.lines.first_where(line => line.pledge.id == @paying_id) is some(line) {
    <BillDialog
      key={line.pledge.id}
      walker={book.profile.name}
      line={line}
      on.close={@paying_id = none}
    />
  }
}

view BillDialog(walker: Str, line: Line, on.close) {
  live own_bills = Server.collecting.own_bills(line.pledge.id)

  if @own_bills is some(own_bills) {
    <PaymentDialog
      sponsor={line.pledge.details.name}
      bill_count={line.others.count + 1}
      first={one_bill(walker, line.bill)}
      wider={together(line.pledge.id, own_bills)}
      on.close={on.close()}
    />
  }
}

fn together(pledge_id: Str, own_bills: [OwnBill]) -> Choice? {
  if own_bills.size < 2 { return none }
  Choice {
    walkers: first_three_names_text(own_bills.map(it => it.walker)),
    balance: Balance { bills: :own(pledge_id), left: own_bills.map(it => it.left) },
  }
}

view Status(book: Book, line: Line, on.pay) {
  live name = line.pledge.details.name

  <div class="standing">
    <StandingBadge standing={line.bill.standing} unconfirmed={line.unconfirmed}/>
    <div class="row-buttons screen-only">
      <PayButton bill={line.bill} name={@name} on.click={on.pay()}/>
      if is_payable(line.bill) {
        <CopyNoteButton sponsor={@name} note={thank_you(book, line)}/>
      }
    </div>
  </div>
  <Credits bill={line.bill} credits={line.credits} name={@name}/>
}

view CopyNoteButton(sponsor: Str, note: Str) {
  <button
    class="ghost icon"
    aria-label="Copy a note for {sponsor}"
    data-tip="Copy a note to send"
    on.click={
      if await Clipboard.write(note) {
        toasts.show("Copied. Paste it into a message to {sponsor}.", kind: :success)
      } else {
        toasts.show("This browser didn't allow copying.", kind: :error)
      }
    }
  >
    <Icon name={icons.message_square_heart}/>
  </button>
}

fn working(line: Line, laps: Int) -> Text {
  match line.pledge.details.terms {
    :per_lap(deal) => "{laps_text(laps)} × {dollars(deal.rate.units)} = {dollars(line.earned)}"
    :flat(_) => "{dollars(line.earned)} flat"
  }
}

fn thank_you(book: Book, line: Line) -> Text {
  (walker, promise) = (book.profile.name, line.pledge.details)
  cut = if line.bill.amount < line.earned { " under your cap" } else { "" }
  left: Text = if line.bill.paid > 0 {
    "{dollars(line.bill.paid)} has been paid, so {dollars(line.bill.left)} is left to pay. "
  } else {
    ""
  }

  "Dear {promise.name}, {walker} walked {laps_text(book.expected_laps)}! "
    + "Your promise ({promise.terms.describe()}) comes to {dollars(line.bill.amount)} for {walker}{cut}. "
    + "{left}Thank you!"
}
