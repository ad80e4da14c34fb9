// The organizer's view of each walker, and the treasurer's spreadsheet.
import csv
import fields
import server/backend { User }
import ../share/money { Cents, Dollars }
import ./access
import ./account
import ./billing { BillStanding }
import ./state { State }

// What's `raised` is either collected, due, or still waiting for a count.
pub data WalkerTotal {
  id: Text,
  name: Text,
  class_name: Text,
  family: Text,
  laps: Int?,
  sponsors: Int = 0,
  raised: Cents = 0,
  collected: Cents = 0,
  due: Cents = 0,
}

pub WalkerTotal is fields.Fields

export query by_walker(user: User, db: State) -> List<WalkerTotal> {
  accounts = access.all_accounts(db, user)
  var totals = Map<Text, WalkerTotal>()
  for id, walker in access.roster(db, user) {
    family = account.name_of(db, db.family_of(id) else "")
    laps = db.counts.get(id).map(count => Int(count.laps))
    totals[id] = WalkerTotal { id, name: walker.name, class_name: walker.class_name, family, laps }
  }

  for sponsor in accounts {
    is_final = sponsor.unconfirmed() == 0
    for entry in sponsor.entries {
      edit total = totals.get(entry.walker_id) else panic("each pledge has a walker")
      total.sponsors += 1
      total.raised += entry.share
      total.collected += entry.paid
      if is_final { total.due += entry.left() }
    }
  }

  totals.values()
}

const headings: List<Text> = [
  "Sponsor", "Contact", "Walker", "Class", "Promise", "Laps", "Earned", "Owed", "Paid", "Left",
  "Status",
]

// A CSV file with a row for each promise.
export query spreadsheet(user: User, db: State) -> Text {
  var sheet = csv.Writer.for_people(',', [:words, :words, :words, :words])
  sheet.write_row(headings)
  for sponsors_account in access.all_accounts(db, user) {
    for entry in sponsors_account.entries {
      (_, sponsor) = access.pledge(db, user, entry.pledge_id)
      walker = access.walker(db, user, entry.walker_id)
      sheet.write_row([
        sponsor.name,
        sponsor.contact,
        walker.name,
        walker.class_name,
        entry.promise.terms.describe(),
        "{entry.promise.laps}",
        Dollars.units(entry.promise.earned()).text(),
        Dollars.units(entry.share).text(),
        Dollars.units(entry.paid).text(),
        Dollars.units(entry.left()).text(),
        status_of(billing.standing_of(sponsors_account, entry)),
      ])
    }
  }

  // Excel needs the byte-order mark to show accented letters.
  "\u{feff}{sheet.take_text()}"
}

table status_of(standing: BillStanding) -> Str {
  :waiting      => "Estimate"
  :due          => "To collect"
  :part_paid    => "Part paid"
  :collected    => "Collected"
  :nothing_owed => "Nothing owed"
}
