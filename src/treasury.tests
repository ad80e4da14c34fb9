import tasks
import server/scenarios { TestClient, kill, start }
import ../share/money { Dollars }
import ./helpers/requests { pay }
import ./helpers/schools { School, after_three_payments, grans_bills }
import ./main { play }
import ./payments
import ./walkathon

fn School.overview(self) -> Overview { @admin.send(Server.treasury.overview()) }

// In cash, by check and otherwise.
fn School.received(self) -> List<Cents> { @overview().received.map(it => it.total) }

fn School.seen_holding(self) -> Seen<Holding> { Seen.of(@overview().holders[0].holding) }

test "an organizer's payment is received at once, and a family holds its own, gifts included"
    with scenarios {
  play(() => {
    school = after_three_payments()
    expect school.received() == [0, 2500, 0]
    expect [school.ann, school.bo, school.admin].map(it => it.send(Server.treasury.to_hand_in()))
      == [3000, 0, 0]
  })
}

test "nobody but an organizer receives anything, or gets the list of payments" with scenarios {
  play(() => {
    school = after_three_payments()
    for caller in [copy school.ann, copy school.bo, copy school.max] {
      expect caller.send(Server.treasury.receive(school.seen_payment("Mia"))) fails e
        and e.kind is :forbidden
      expect caller.send(Server.treasury.receive_all(school.seen_holding())) fails e
        and e.kind is :forbidden
      expect caller.send(Server.treasury.overview()) fails e and e.kind is :forbidden
    }
  })
}

test "only an organizer voids what's been handed in, and it all outlasts a restart" with scenarios {
  play(() => {
    school = after_three_payments()
    School { ann, admin, .. } = school
    admin.send(Server.treasury.receive_all(school.seen_holding()))
    expect school.received() == [3000, 2500, 0] and ann.send(Server.treasury.to_hand_in()) == 0
    for position in [0, 2] {
      status = school.overview().payments[position].receipt.status
      expect ann.send(Server.payments.void(Seen.of(status))) fails e and e.kind is :forbidden
    }

    admin.send(Server.payments.void(school.seen_payment("Sam")))
    before = school.overview()
    kill()
    start([])
    expect school.overview() == before and before.gifts == 500 and school.received() == [3000, 0, 0]
    expect school.left_to_pay() == [1100, 400, 2000]
    expect ann.send(Server.walkathon.totals()).collected == 2500
  })
}

test "all that a family holds is received only if those payments haven't changed" with scenarios {
  play(() => {
    school = grans_bills()
    School { ann, bo, admin, .. } = school
    pay(ann, school.one_bill("Mia"), 5.00)
    (stale, voids_it) = (school.seen_holding(), each(false, true))
    if voids_it { ann.send(Server.payments.void(school.seen_payment("Mia"))) }
    pay(ann, school.one_bill("Mia"), if voids_it { 5.00 } else { 2.00 })
    expect admin.send(Server.treasury.receive_all(stale)) fails e and e.code == "changed_elsewhere"

    fresh = school.seen_holding()
    pay(bo, school.one_bill("Sam"), 1.00)
    admin.send(Server.treasury.receive_all(fresh))
    expect school.received() == [if voids_it { 500 } else { 700 }, 0, 0]
    expect admin.send(Server.treasury.receive_all(fresh)) fails e and e.code == "changed_elsewhere"
  })
}

test "of a family's Void and an organizer's Receive that race, just one happens" with scenarios {
  play(() => {
    school = after_three_payments()
    oldest = Seen.of(school.overview().payments[2].receipt.status)
    (holding, takes_all) = (school.seen_holding(), each(false, true))
    simulate(only: [], () => {
      replies = tasks.map_index(2, i => {
        if i == 0 { return school.ann.post_call(Server.payments.void(oldest)) }
        if takes_all {
          return school.admin.post_call(Server.treasury.receive_all(holding))
        }

        school.admin.post_call(Server.treasury.receive(oldest))
      })

      expect replies.count(reply => reply.status() == 200) == 1
      handed_in = if replies[0].status() == 200 { 0 } else if takes_all { 3000 } else { 1000 }
      expect school.received() == [handed_in, 2500, 0]
    })
  })
}

// ## A plain model of Gran's payments, from the rules in NOTES.md

type Person = ann | bo | admin
type Position = Int where 0 <= it <= 3
type Price = Int where 1 <= it <= 2_500

table Cover | walkers: [Int] | family: Person? {
  mia       | [0]            | :ann
  leo       | [1]            | :ann
  sam       | [2]            | :bo
  anns      | [0, 1]         | :ann
  everyone  | [0, 1, 2]      | none
}

data Paying { cover: Cover, is_at_office: Bool, cents: Price, method: Method }

type Move = void(Person, Position) | receive(Position) | receive_all

data Paid { amount: Int, method: Method, parts: List<Int>, holder: Person?, is_void: Bool = false }

fn School.client(self, person: Person) -> TestClient {
  match person {
    :ann => @ann
    :bo => @bo
    :admin => @admin
  }
}

fn left_after(log: [Paid]) -> List<Int> {
  List.filled_by(
    3,
    i => [3200, 800, 2000][i] - log.filter(it => not it.is_void).sum(it => it.parts[i]),
  )
}

fn record_both(school: School, edit log: List<Paid>, paying: Paying) {
  Paying { cover, is_at_office, cents, method } = paying
  holder = if is_at_office and cover is not :anns { none } else { cover.family }
  balance = match cover {
    :mia => school.one_bill("Mia")
    :leo => school.one_bill("Leo")
    :sam => school.one_bill("Sam")
    :anns => school.anns_bills()
    :everyone => school.all_bills()
  }

  (caller, left) = (school.client(holder else :admin), left_after(log))
  whole = cover.walkers.sum(i => left[i])
  if whole == 0 {
    expect pay(caller, balance, Dollars.units(cents), method, is_gift_meant: true) fails e
      and e.kind is :invalid
    return
  }

  pay(caller, balance, Dollars.units(cents), method, is_gift_meant: true)
  var parts = List.filled(3, 0), carried = 0
  for i in cover.walkers {
    exact = min(Int(cents), whole) * left[i] + carried
    parts[i] = exact / whole
    carried = exact % whole
  }

  log.push(Paid { amount: cents, method, parts, holder })
}

fn move_both(school: School, edit log: List<Paid>, move: Move) {
  shown = school.overview()
  statuses = shown.payments.map(it => it.receipt.status).reversed()
  match move {
    :void(person, position) => {
      at = position % log.size
      is_allowed = not log[at].is_void and (person is :admin or log[at].holder == person)
      reply = school.client(person).post_call(Server.payments.void(Seen.of(statuses[at])))
      expect (reply.status() == 200) == is_allowed and reply.status() < 500
      if is_allowed { log[at].is_void = true }
    }
    :receive(position) => {
      at = position % log.size
      is_allowed = not log[at].is_void and log[at].holder is not none
      reply = school.admin.post_call(Server.treasury.receive(Seen.of(statuses[at])))
      expect reply.status() == if is_allowed { 200 } else { 400 }
      log[at].holder = none
    }
    :receive_all => {
      first = shown.holders.first() else return
      school.admin.send(Server.treasury.receive_all(Seen.of(first.holding)))
      for edit paid in log {
        if paid.holder?.name == first.name { paid.holder = none }
      }
    }
  }
}

fn compare(school: School, log: [Paid]) {
  (shown, standing) = (school.overview(), log.filter(it => not it.is_void))
  expect school.left_to_pay() == left_after(log)
  expect shown.payments.map(it => (it.receipt.amount, it.receipt.gift, it.voided is not none))
    == log.map(it => (it.amount, it.amount - it.parts.sum(), it.is_void)).reversed()
  expect school.received() == Method.all.map(method => {
    standing.filter(it => it.holder is none and it.method == method).sum(it => it.amount)
  })

  for family in [Person.ann, Person.bo] {
    held = standing.filter(it => it.holder == family).sum(it => it.amount)
    expect school.client(family).send(Server.treasury.to_hand_in()) == held
    expect shown.holders.filter(it => it.name == family.name).sum(it => it.holding.total) == held
  }

  expect school.received().sum() + shown.holders.sum(it => it.holding.total)
    == school.bo.send(Server.walkathon.totals()).collected + shown.gifts
}

test "in any order of payments, receipts and voids, every cent is where the model has it" (
  steps: [(Paying, Move); 6],
) with scenarios {
  set_time_limit(5m)
  play(() => {
    school = grans_bills()
    var log = List<Paid>()
    for (paying, move) in steps {
      record_both(school, edit log, paying)
      move_both(school, edit log, move)
      compare(school, log)
    }
  })
}
