// Finds the sponsors who may be one person, and so could be billed their cap twice.
import unicode
import ./contacts
import ./spelling
import ./state { Sponsor }

// The sponsor as one promise has them, and their row in the list of sponsors.
pub data Mention { row: Int, sponsor: Sponsor }

// The rows that get "Listed twice?".
pub fn rows_in(mentions: [Mention]) -> Set<Int> {
  same_name = rows_that_share(mentions, it => full_name(it.name))

  // An earlier release may have saved one contact under another key than it would get today.
  same_contact = rows_that_share(mentions, it => contacts.sponsor_key(it.contact))
  Set.of(same_name + same_contact + rows_with_alike_phones(mentions))
}

// A name of one word isn't compared, since half of the school has a sponsor called Grandma.
fn full_name(typed: Str) -> Text? {
  name = unicode.name_key(spelling.tidy(typed))
  if name.has(' ') { name } else { none }
}

fn rows_that_share(mentions: [Mention], clue_in: fn(Sponsor) -> Text?) -> List<Int> {
  var first_with = Map<Text, Int>(), rows = List<Int>()
  for mention in mentions {
    clue = clue_in(mention.sponsor) else continue
    first = first_with.get_or_insert(clue, mention.row)
    if first != mention.row { rows.extend([first, mention.row]) }
  }

  rows
}

// Two numbers are alike if the last eight digits of one appear in a row in the other.
fn rows_with_alike_phones(mentions: [Mention]) -> List<Int> {
  phones = mentions.map(it => (it.row, contacts.digit_runs(it.sponsor.contact)))

  // One row is enough for each ending. Any other that has it will be found alike with that one.
  var ending_with = Map<Text, Int>(), rows = List<Int>()
  for (row, runs) in phones {
    if runs.last() is some(ending) { ending_with[ending] = row }
  }

  for (row, runs) in phones {
    for run in runs {
      if ending_with.get(run) is some(other) and other != row { rows.extend([other, row]) }
    }
  }

  rows
}
