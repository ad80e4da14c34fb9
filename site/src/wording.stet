// Figures and phrases that several screens show.
import ../../share/money { Cents, short_dollars }
import ../../src/books { Book, Line, Others }
import ../../src/collecting { Bill }

pub fn laps_text(count: Int) -> Text { count.with_noun("lap", "laps") }

pub fn total_of(book: Book) -> Cents { book.lines.sum(line => line.bill.amount) }

pub fn is_payable(bill: Bill) -> Bool { bill.standing is :due | :part_paid }

pub fn to_collect(book: Book) -> Cents {
  book.lines.filter(line => is_payable(line.bill)).sum(line => line.bill.left)
}

// Explains what the sponsor's cap does to this promise. It's empty if there's nothing to say.
pub fn cap_note(line: Line) -> Text {
  cap = line.cap else return ""
  if line.others.count == 0 {
    return if line.earned >= cap { "The cap is reached." } else { "" }
  }

  lead = if line.pledge.details.terms.cap() == cap { "" } else { "Another promise sets the cap. " }
  shared = "{lead}{short_dollars(cap)} cap shared with {others_text(line.others)}"
  total = line.earned + line.others.earned
  if total <= cap { return "{shared}." }
  "{shared}, and split by earnings: {short_dollars(line.earned)} out of {short_dollars(total)}."
}

fn others_text(others: Others) -> Text {
  var parts = others.names
  unnamed = others.count - others.names.size
  if unnamed > 0 {
    parts.push(unnamed.with_noun("other walker", "other walkers"))
  }

  list_text(parts)
}

pub fn list_text(take parts: List<Text>) -> Text {
  last = parts.pop() else return "nobody"
  if parts.is_empty() { last } else { "{parts.join(", ")} and {last}" }
}

pub view CountStatus(book: Book) {
  match book.counted {
    some(count) if book.is_confirmed => <span class="status success">
      "{laps_text(count)} confirmed"
    </span>
    some(count) => <span class="status warning">"{laps_text(count)} so far"</span>
    none => <span class="status">"No laps counted yet"</span>
  }
}
