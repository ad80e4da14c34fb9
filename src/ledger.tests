// Plays a walkathon in any order through the real server, and checks the brief's rules after each
// step. The checks work from the promises and the laps alone, and share no code with the ledger.
import calls { Seen }
import server/scenarios { TestClient }
import ../share/money { Amount, Dollars }
import ../share/terms { Terms }
import ./books { Book, Line }
import ./helpers/requests {
  add_pledge, balance_of, change_pledge, confirm_laps, pay, per_lap, remove_pledge, seen_tally,
}
import ./helpers/schools { School, after_the_walk }
import ./laps
import ./main { play }
import ./payments
import ./reports
import ./sponsors
import ./walkathon

type OneOfThree = Int where 0 <= it <= 2
type Price = Int where 1 <= it <= 5_000

type Move =
  | flat(Price)
  | capped(Price, Price)
  | remove
  | recount(Laps)
  | reopen
  | collect
  | pay(Price)
  | void

data Step { walker: OneOfThree, sponsor: OneOfThree, move: Move }

const sponsor_names: List<Text> = ["Gran", "Joe", "Pat"]

fn amount(cents: Price) -> Amount { Dollars.units(cents) }

fn take_step(school: School, step: Step) {
  admin = school.admin
  id = school.id(["Mia", "Leo", "Sam"][step.walker])
  name = sponsor_names[step.sponsor]
  lines = admin.send(Server.books.one(id)).lines
  line = lines.first_where(it => it.pledge.details.name == name)
  match (step.move, line) {
    (:flat(sum), _) => set_terms(school, id, name, line, :flat(amount(sum)))
    (:capped(rate, cap), _) => set_terms(school, id, name, line, per_lap(amount(rate), amount(cap)))
    (:reopen, _) => admin.send(Server.laps.reopen(seen_tally(admin, id)))
    (:recount(count), _) => {
      admin.send(Server.laps.reopen(seen_tally(admin, id)))
      confirm_laps(admin, id, count)
    }
    (:remove, some(found)) => remove_pledge(admin, found.pledge)
    (:collect, some(found)) =>
      pay(admin, balance_of(found.bill), Dollars.units(max(found.bill.left, 1)))
    (:pay(sum), some(found)) =>
      pay(admin, balance_of(found.bill), Dollars.units(sum), is_gift_meant: true)
    (:void, some(found)) => if found.credits.first()?.receipt is some(receipt) {
      admin.send(Server.payments.void(Seen.of(receipt.status)))
    }
    (_, none) => {}
  }
}

fn set_terms(school: School, walker_id: Str, name: Str, line: Line?, terms: Terms) {
  if line is some(found) {
    return change_pledge(school.admin, found.pledge, name, terms)
  }

  _ = add_pledge(school.admin, walker_id, name, terms)
}

fn check_sponsor(all_books: [Book], name: Str) {
  var earnings = List<Int>(), owed = List<Int>(), limit = Int.max_value()
  var has_paid = false, is_final = true
  for book in all_books {
    line = book.lines.first_where(it => it.pledge.details.name == name) else continue
    match line.pledge.details.terms {
      :flat(sum) => earnings.push(sum.units)
      :per_lap(deal) => {
        earnings.push(deal.rate.units * book.expected_laps)
        limit = min(limit, deal.cap?.units else limit)
      }
    }

    owed.push(line.bill.amount)
    expect line.bill.paid <= line.bill.amount and line.bill.paid == line.credits.sum(it => it.part)
    has_paid = has_paid or line.bill.paid > 0
    is_final = is_final and book.is_confirmed
  }

  expect is_final or not has_paid
  expect owed.sum() == min(earnings.sum(), limit)
  for i, share in owed {
    expect (share * earnings.sum() - owed.sum() * earnings[i]).abs() < max(earnings.sum(), 1)
  }
}

// No claim covers these reports, so they're compared with the books, which are proved.
fn check_reports(admin: TestClient, all_books: [Book]) {
  by_walker = admin.send(Server.reports.by_walker())
  expect by_walker.map(it => it.id) == all_books.map(it => it.walker_id)
  for i, book in all_books {
    expect by_walker[i].laps == book.counted and by_walker[i].sponsors == book.lines.size
    expect by_walker[i].raised == book.lines.sum(it => it.bill.amount)
    expect by_walker[i].collected == book.lines.sum(it => it.bill.paid)
    expect by_walker[i].due == book.lines.filter(is_payable).sum(it => it.bill.left)
  }

  lines = all_books.flat_map(book => book.lines)
  summaries = admin.send(Server.sponsors.list())
  expect summaries.sum(it => it.walkers) == lines.size
  for summary in summaries {
    theirs = lines.filter(it => it.pledge.details.name == summary.name)
    expect summary.cap == theirs[0].cap and summary.earned == theirs.sum(it => it.earned)
    expect summary.owed == theirs.sum(it => it.bill.amount)
    expect summary.collected == theirs.sum(it => it.bill.paid)
    expect (summary.standing is :due) == theirs.any(is_payable)
    expect summary.doubts.has(:uneven_split) == is_uneven(all_books, summary.name)
  }

  rows = admin.send(Server.reports.spreadsheet()).replace("\"", "").lines()
  expect rows.size == 1 + lines.size
  for book in all_books {
    for line in book.lines {
      who = "{line.pledge.details.contact},{book.profile.name},"
      sums = [line.earned, line.bill.amount, line.bill.paid, line.bill.left].map(
        it => Dollars.units(it).text()
      )
      figures = ",{book.expected_laps},{sums.join(",")},"
      expect rows.any(row => row.contains(who) and row.contains(figures))
    }
  }

  totals = admin.send(Server.walkathon.totals())
  expect totals.laps == all_books.sum(it => it.counted else 0) and totals.sponsors == summaries.size
  expect totals.is_final
    == (not lines.is_empty() and lines.all(it => it.bill.standing is not :waiting))
}

// Sam is the only walker who isn't Ann's.
fn is_uneven(all_books: [Book], name: Str) -> Bool {
  var rates = Set<Int>(), are_anns = Set<Bool>(), has_flat_sum = false, is_cut = false
  for book in all_books {
    line = book.lines.first_where(it => it.pledge.details.name == name) else continue
    are_anns.add(book.profile.name != "Sam")
    is_cut = is_cut or line.bill.amount < line.earned
    match line.pledge.details.terms {
      :flat(_) => has_flat_sum = true
      :per_lap(deal) => _ = rates.add(deal.rate.units)
    }
  }

  is_cut and are_anns.size == 2 and (has_flat_sum or rates.size > 1)
}

fn is_payable(line: Line) -> Bool { line.bill.standing is :due | :part_paid }

test "in any order of events, caps hold and no bill is overpaid" (steps: [Step; 12])
    with scenarios {
  set_time_limit(5m)
  play(() => {
    school = after_the_walk()
    for step in steps {
      // A step may be refused, but only with a reason that's meant for a person.
      take_step(school, step) catch e { expect e.kind is :invalid }
      all_books = [copy school.ann, copy school.bo].flat_map(it => it.send(Server.books.mine()))
      for name in sponsor_names { check_sponsor(all_books, name) }
      check_reports(school.admin, all_books)
      paid = all_books.sum(book => book.lines.sum(it => it.bill.paid))
      expect school.ann.send(Server.walkathon.totals()).collected == paid
    }
  })
}
