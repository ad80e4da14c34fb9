// Phrases that several screens show.
import ../../share/money { short_dollars }
import ../../src/books { Line }

pub fn laps_text(count: Int) -> Text { count.with_noun("lap", "laps") }

// Explains what the sponsor's cap does to this promise. It's empty if there's nothing to say.
pub fn cap_note(line: Line) -> Text {
  cap = line.cap else return ""
  if line.others.count == 0 {
    return if line.earned >= cap { "The cap is reached." } else { "" }
  }

  lead = if line.pledge.details.terms.cap() == cap { "" } else { "Another promise sets the cap. " }
  others = names_and_others_text(line.others.names, line.others.count)
  shared = "{lead}{short_dollars(cap)} cap shared with {others}"
  total = line.earned + line.others.earned
  if total <= cap { return "{shared}." }
  "{shared}, and split by earnings: {short_dollars(line.earned)} out of {short_dollars(total)}."
}

// "Al, Bea, Cal, Di and Eve"
pub fn all_names_text(names: [Text]) -> Text { names_and_others_text(names, names.size) }

// "Al, Bea, Cal and 2 other walkers"
pub fn first_three_names_text(names: [Text]) -> Text {
  names_and_others_text(names[..min(names.size, 3)], names.size)
}

// Gives these names, and then says how many more walkers it takes to make up `count`.
fn names_and_others_text(names: [Text], count: Int) -> Text {
  var parts: List<Text> = names
  unnamed = count - names.size
  if unnamed > 0 {
    parts.push(unnamed.with_noun("other walker", "other walkers"))
  }

  last = parts.pop() else return "nobody"
  if parts.is_empty() { last } else { "{parts.join(", ")} and {last}" }
}
