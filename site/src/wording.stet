// Figures and phrases that several screens show.
import ../../share/money { Cents, short_dollars }
import ../../src/billing { Bill }
import ../../src/books { Book, Line }

pub fn laps_text(count: Int) -> Text { count.with_noun("lap", "laps") }

pub fn total_of(book: Book) -> Cents { book.lines.sum(line => line.bill.amount) }

pub fn is_payable(bill: Bill) -> Bool { bill.standing is :due | :part_paid }

pub fn to_collect(book: Book) -> Cents {
  book.lines.filter(line => is_payable(line.bill)).sum(line => line.bill.left)
}

// Explains what the sponsor's cap does to this promise. It's empty if there's nothing to say.
pub fn cap_note(line: Line) -> Text {
  cap = line.cap else return ""
  if line.others.count == 0 {
    return if line.earned >= cap { "The cap is reached." } else { "" }
  }

  lead = if line.pledge.details.terms.cap() == cap { "" } else { "Another promise sets the cap. " }
  shared =
    "{lead}{short_dollars(cap)} cap shared with {few_text(line.others.names, line.others.count)}"
  total = line.earned + line.others.earned
  if total <= cap { return "{shared}." }
  "{shared}, and split by earnings: {short_dollars(line.earned)} out of {short_dollars(total)}."
}

// Names the first few of these walkers, and counts the rest.
pub fn names_text(names: [Text]) -> Text { few_text(names[..min(names.size, 3)], names.size) }

pub fn all_names_text(names: [Text]) -> Text { few_text(names, names.size) }

fn few_text(names: [Text], count: Int) -> Text {
  var parts: List<Text> = names
  unnamed = count - names.size
  if unnamed > 0 {
    parts.push(unnamed.with_noun("other walker", "other walkers"))
  }

  last = parts.pop() else return "nobody"
  if parts.is_empty() { last } else { "{parts.join(", ")} and {last}" }
}

pub view CountStatus(book: Book) {
  match book.counted {
    some(count) if book.is_confirmed => <span class="status success">
      "{laps_text(count)} confirmed"
    </span>
    some(count) => <span class="status warning">"{laps_text(count)} so far"</span>
    none => <span class="status">"No laps counted yet"</span>
  }
}
