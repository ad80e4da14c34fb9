import tasks
import server/scenarios { kill, start }
import ./books { School }
import ./collecting { after_three_payments, grans_bills, left_to_pay, one_bill, pay }
import ./main { play }
import ./payments { seen_payment }
import ./people { invited }
import ./walkathon

fn School.overview(self) -> Overview { @admin.send(Server.treasury.overview()) }

// In cash, by check and otherwise.
fn School.received(self) -> List<Cents> { @overview().received.map(it => it.total) }

fn School.seen_holding(self) -> Seen<Holding> { Seen.of(@overview().holders[0].holding) }

test "an organizer's payment is received at once, and a family holds its own, gifts included"
    with scenarios {
  play(() => {
    school = after_three_payments()
    expect school.received() == [0, 2500, 0]
    expect [school.ann, school.bo, school.admin].map(it => it.send(Server.treasury.to_hand_in()))
      == [3000, 0, 0]
  })
}

test "nobody but an organizer receives anything, or gets the list of payments" with scenarios {
  play(() => {
    school = after_three_payments()
    for caller in [copy school.ann, copy school.bo, invited("max", :marshal).0] {
      expect caller.send(Server.treasury.receive(seen_payment(school, school.mia))) fails e
        and e.kind is :forbidden
      expect caller.send(Server.treasury.receive_all(school.seen_holding())) fails e
        and e.kind is :forbidden
      expect caller.send(Server.treasury.overview()) fails e and e.kind is :forbidden
    }
  })
}

test "only an organizer voids what's been handed in, and it all outlasts a restart" with scenarios {
  play(() => {
    school = after_three_payments()
    School { ann, admin, sam, .. } = school
    admin.send(Server.treasury.receive_all(school.seen_holding()))
    expect school.received() == [3000, 2500, 0] and ann.send(Server.treasury.to_hand_in()) == 0
    for position in [0, 2] {
      status = school.overview().payments[position].receipt.status
      expect ann.send(Server.payments.void(Seen.of(status))) fails e and e.kind is :forbidden
    }

    admin.send(Server.payments.void(seen_payment(school, sam)))
    before = school.overview()
    kill()
    start([])
    expect school.overview() == before and before.gifts == 500 and school.received() == [3000, 0, 0]
    expect left_to_pay(school) == [1100, 400, 2000]
    expect ann.send(Server.walkathon.totals()).collected == 2500
  })
}

test "all that a family holds is received only if those payments haven't changed" with scenarios {
  play(() => {
    school = grans_bills()
    School { ann, bo, admin, mia, sam, .. } = school
    pay(ann, one_bill(school, mia), 5.00)
    (stale, voids_it) = (school.seen_holding(), each(false, true))
    if voids_it { ann.send(Server.payments.void(seen_payment(school, mia))) }
    pay(ann, one_bill(school, mia), if voids_it { 5.00 } else { 2.00 })
    expect admin.send(Server.treasury.receive_all(stale)) fails e and e.code == "changed_elsewhere"

    fresh = school.seen_holding()
    pay(bo, one_bill(school, sam), 1.00)
    admin.send(Server.treasury.receive_all(fresh))
    expect school.received() == [if voids_it { 500 } else { 700 }, 0, 0]
    expect admin.send(Server.treasury.receive_all(fresh)) fails e and e.code == "changed_elsewhere"
  })
}

test "of a family's Void and an organizer's Receive that race, just one happens" with scenarios {
  play(() => {
    school = after_three_payments()
    oldest = Seen.of(school.overview().payments[2].receipt.status)
    (holding, takes_all) = (school.seen_holding(), each(false, true))
    simulate(only: [], () => {
      replies = tasks.map_index(2, i => {
        if i == 0 { return school.ann.post_call(Server.payments.void(oldest)) }
        if takes_all {
          return school.admin.post_call(Server.treasury.receive_all(holding))
        }

        school.admin.post_call(Server.treasury.receive(oldest))
      })

      expect replies.count(reply => reply.status() == 200) == 1
      handed_in = if replies[0].status() == 200 { 0 } else if takes_all { 3000 } else { 1000 }
      expect school.received() == [handed_in, 2500, 0]
    })
  })
}
