// Makes the page's requests, without a page. Each fails if the server refuses it.
import calls { Edit, Seen }
import uuid
import server/scenarios { TestClient }
import ../../share/money { Amount, Dollars }
import ../../share/paying { Method, Note, PaidAmount }
import ../../share/terms { PerLap, Terms }
import ../../share/walking { Laps }
import ../billing { Bill }
import ../books { Book }
import ../collecting { Balance, Tender }
import ../laps { ClassTally, Tally }
import ../pledges { Details, Written }
import ../school_code { Setting }
import ../walkers { Profile, Removal }

// ## The school code

pub fn seen_setting(organizer: TestClient) -> Seen<Setting> {
  Seen.of(organizer.send(Server.school_code.setting()))
}

// Returns the new code.
pub fn make_code(organizer: TestClient) -> Text {
  organizer.send(Server.school_code.make(seen_setting(organizer)))
  seen_setting(organizer).value.code else panic("no code was made")
}

// ## Walkers

// Returns the new walker's id.
pub fn add_walker(
  family: TestClient,
  name: Str,
  lap_goal: Int = 20,
  class_name: Str = "3B",
  code: Text? = none,
) -> Text {
  family.send(Server.walkers.add(Profile { name, class_name, lap_goal }, school_code: code))
}

pub fn move_walker(caller: TestClient, id: Str, class_name: Str) {
  was = caller.send(Server.books.one(id)).profile
  _ = caller.send(Server.walkers.update(id, Edit.of(was, Profile { ..was, class_name })))
}

// `book` is what the caller is looking at.
pub fn remove_walker(caller: TestClient, book: Book) {
  promises = book.lines.map(line => line.pledge)
  removal = Removal { profile: book.profile, counted: book.counted, pledges: promises }
  caller.send(Server.walkers.remove(book.walker_id, Seen.of(removal)))
}

// ## Promises

pub fn per_lap(rate: Amount, cap: Amount? = none) -> Terms { :per_lap(PerLap { rate, cap }) }

// A sponsor's address comes from their name, so the same name means the same sponsor.
pub fn from_sponsor(name: Str, terms: Terms) -> Details {
  Details { name, contact: "{name.replace(" ", ".").lower_ascii()}@example.org", terms }
}

pub fn add_pledge(family: TestClient, walker_id: Str, sponsor: Str, terms: Terms) -> Written {
  details = from_sponsor(sponsor, terms)
  Written { id: family.send(Server.pledges.add(walker_id, details)), details }
}

pub fn change_pledge(family: TestClient, pledge: Written, sponsor: Str, terms: Terms) {
  change = Edit.of(pledge.details, from_sponsor(sponsor, terms))
  _ = family.send(Server.pledges.update(pledge.id, change))
}

pub fn remove_pledge(family: TestClient, pledge: Written) {
  family.send(Server.pledges.remove(Seen.of(pledge)))
}

// ## Laps

pub fn seen_tally(marshal: TestClient, walker_id: Str) -> Seen<Tally> {
  rows = marshal.send(Server.laps.desk())
  Seen.of((rows.first_where(it => it.tally.walker_id == walker_id) else panic("not listed")).tally)
}

pub fn seen_class(marshal: TestClient, class_name: Str) -> Seen<ClassTally> {
  rows = marshal.send(Server.laps.desk()).filter(it => it.class_name == class_name)
  Seen.of(ClassTally { class_name, tallies: rows.map(it => it.tally) })
}

pub fn enter_laps(marshal: TestClient, walker_id: Str, laps: Laps) {
  marshal.send(Server.laps.enter(seen_tally(marshal, walker_id), laps, false))
}

// Taps +1, and fails unless the lap is counted.
pub fn add_lap(marshal: TestClient, walker_id: Str) {
  fate = marshal.send(Server.laps.add_one(walker_id, uuid.v4(Random.bytes(16)).text()))
  if fate is not :counted { fail calls.invalid(fate.name) }
}

pub fn confirm_laps(marshal: TestClient, walker_id: Str, laps: Laps) {
  marshal.send(Server.laps.enter(seen_tally(marshal, walker_id), laps, true))
}

// ## Payments

pub fn balance_of(bill: Bill) -> Balance {
  Balance { bills: :one(bill.pledge_id), left: [bill.left] }
}

// The balance of the bill for the walker's first promise, as it is now.
pub fn first_balance(caller: TestClient, walker_id: Str) -> Balance {
  balance_of(caller.send(Server.books.one(walker_id)).lines[0].bill)
}

// As on the form, "meant as a gift" starts unticked.
pub fn pay(
  caller: TestClient,
  balance: Balance,
  amount: PaidAmount,
  method: Method = :cash,
  note: Note? = none,
  is_gift_meant: Bool = false,
) {
  tender = Tender { amount, method, note, is_gift_meant }
  _ = caller.send(Server.collecting.record(Seen.of(balance), tender))
}

pub fn pay_up(caller: TestClient, balance: Balance) {
  pay(caller, balance, Dollars.units(balance.left.sum()))
}
