// The schools that scenes start from. Each is a list of children, followed by what's promised and
// counted. Methods take a walker's name as it was first entered.
import calls { Seen }
import server/scenarios { TestClient }
import ../../share/money { Amount, Cents }
import ../../share/terms { Terms }
import ../../share/walking { Laps }
import ../books { Line }
import ../collecting { Balance }
import ../laps { DeskRow }
import ../payments { Receipt, Status }
import ../pledges { Details }
import ../sponsors
import ./accounts { invited, joined, signed_in }
import ./requests { add_walker, balance_of, confirm_laps, enter_laps, from_sponsor, pay, per_lap }

pub data Child { name: Text, parent: Text, lap_goal: Int = 20, class_name: Text = "3B" }

pub const mia = Child { name: "Mia", parent: "ann" }
pub const leo = Child { name: "Leo", parent: "ann" }
pub const sam = Child { name: "Sam", parent: "bo" }

pub data Walking { id: Text, parent: TestClient }

// Every school has an organizer, a marshal called Max, and the parents Ann and Bo.
pub data School {
  admin: TestClient,
  max: TestClient,
  max_id: Text,
  ann: TestClient,
  bo: TestClient,
  walkers: Map<Text, Walking>,
}

// The children are added in this order.
pub fn School.new(children: [Child]) -> School {
  (admin, (max, max_id)) = (signed_in("admin"), invited("max", :marshal))
  var parents = Map<Text, TestClient>(), walkers = Map<Text, Walking>()
  for name in ["ann", "bo"] { parents[name] = joined(name) }
  for child in children {
    if not parents.has(child.parent) { parents[child.parent] = joined(child.parent) }
    parent = parents[child.parent]
    id = add_walker(parent, child.name, child.lap_goal, child.class_name)
    walkers[child.name] = Walking { id, parent }
  }

  School { admin, max, max_id, ann: parents["ann"], bo: parents["bo"], walkers }
}

// ## Schools that several files use

// Nothing is counted, and Sam's family has a higher cap for Gran. If all reach their goals:
//
//                      Mia, 20 laps   Leo, 10 laps   Sam, 15 laps
//   Gran, up to $60    $2 a lap, $40  $1 a lap, $10  $2 a lap, $30   cut to $30, $7.50 and $22.50
//   Joe, up to $11.25  50c a lap, $10
//   Pat                $25 flat
pub fn small_school() -> School {
  school = School([
    mia,
    Child { ..leo, lap_goal: 10, class_name: "1A" },
    Child { ..sam, lap_goal: 15, class_name: " 3b" },
  ])
  school.add_grans_promises(sams_cap: 100.00)
  school.promise("Joe", "Mia", per_lap(0.50, 11.25))
  school.promise("Pat", "Mia", :flat(25.00))
  school
}

// The small school, with its counts confirmed. Joe's promise earns $12, and is capped at $11.25.
pub fn after_the_walk() -> School {
  school = small_school()
  school.confirm_grans_walkers()
  school
}

// The counts are confirmed, and Gran is the only sponsor.
pub fn grans_bills() -> School {
  school = School([mia, leo, sam])
  school.add_grans_promises()
  school.confirm_grans_walkers()
  school
}

// Ann holds $10 and $20, of which $5 is a gift. The school has a $25 check, and Sam has $10 left.
pub fn after_three_payments() -> School {
  school = grans_bills()
  pay(school.ann, school.one_bill("Mia"), 10.00)
  pay(school.admin, school.all_bills(), 25.00, :check, "No. 1042")
  pay(school.ann, school.anns_bills(), 20.00, is_gift_meant: true)
  school
}

// A shop backs a walker for each of these counts, at which they're confirmed. The walkers are in
// their teachers' accounts, 40 in each.
pub fn shops_bills(terms: Terms, counts: [Int]) -> School {
  children =
    List.filled_by(counts.size, i => Child { name: "Child {i}", parent: "teacher{i / 40}" })
  school = School(children)
  for child in children { school.promise("Shop", child.name, terms) }

  // This reads the desk once, where `confirm` would read it for each walker.
  for i, row in school.desk() {
    school.admin.send(Server.laps.enter(Seen.of(row.tally), counts[i], true))
  }

  school
}

pub fn School.add_grans_promises(self, sams_cap: Amount = 60.00) {
  @promise("Gran", "Mia", per_lap(2.00, 60.00))
  @promise("Gran", "Leo", per_lap(1.00, 60.00))
  @promise("Gran", "Sam", per_lap(2.00, sams_cap))
}

// Her promises then earn $48, $12 and $30, so her $60 is split into $32, $8 and $20.
fn School.confirm_grans_walkers(self) {
  @confirm("Mia", 24)
  @confirm("Leo", 12)
  @confirm("Sam", 15)
}

// ## Changing a school

// The walker's parent enters it. Unless there's a `contact`, that comes from the sponsor's name.
pub fn School.promise(self, sponsor: Str, walker: Str, terms: Terms, contact: Text? = none) {
  usual = from_sponsor(sponsor, terms)
  details = Details { ..usual, contact: contact else usual.contact }
  _ = @parent(walker).send(Server.pledges.add(@id(walker), details))
}

pub fn School.enter(self, walker: Str, laps: Laps) { enter_laps(@admin, @id(walker), laps) }
pub fn School.confirm(self, walker: Str, laps: Laps) { confirm_laps(@admin, @id(walker), laps) }

// ## Looking things up, as the organizer

pub fn School.id(self, walker: Str) -> Text { @walkers[walker].id }
pub fn School.parent(self, walker: Str) -> TestClient { @walkers[walker].parent }

// The address of the walker's screen.
pub fn School.page(self, walker: Str) -> Text { "/walkers/{@id(walker)}" }

pub fn School.desk(self) -> List<DeskRow> { @admin.send(Server.laps.desk()) }

// Each walker's count, with the name of whoever confirmed it.
pub fn School.counts(self) -> List<Text> {
  @desk().map(row => {
    laps = row.tally.laps else return Text(row.tally.name)
    by = if row.tally.stage is :confirmed { " by {row.counted_by}" } else { "" }
    "{row.tally.name} {laps}{by}"
  })
}

pub fn School.line(self, walker: Str, sponsor: Str) -> Line {
  lines = @admin.send(Server.books.one(@id(walker))).lines
  copy (lines.first_where(it => it.pledge.details.name == sponsor) else panic("no such sponsor"))
}

pub fn School.one_bill(self, walker: Str, sponsor: Str = "Gran") -> Balance {
  balance_of(@line(walker, sponsor).bill)
}

// Gran's bills for Mia, Leo and Sam.
pub fn School.grans_lines(self) -> List<Line> {
  ["Mia", "Leo", "Sam"].map(walker => @line(walker, "Gran"))
}

pub fn School.left_to_pay(self) -> List<Cents> { @grans_lines().map(it => it.bill.left) }

// Gran's bills for Mia and Leo.
pub fn School.anns_bills(self) -> Balance {
  Balance { bills: :own(@line("Leo", "Gran").pledge.id), left: @left_to_pay()[..2] }
}

pub fn School.all_bills(self) -> Balance {
  sponsor_key = @admin.send(Server.sponsors.list())[0].sponsor_key
  Balance { bills: :all(sponsor_key), left: @left_to_pay() }
}

// Gran's newest payment for the walker.
pub fn School.last_receipt(self, walker: Str) -> Receipt {
  @line(walker, "Gran").credits.last()?.receipt else panic("nothing is paid")
}

pub fn School.seen_payment(self, walker: Str) -> Seen<Status> {
  Seen.of(@last_receipt(walker).status)
}
