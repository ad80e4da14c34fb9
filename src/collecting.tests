import tasks
import server/scenarios { kill, start }
import ../share/money { Dollars }
import ./billing { BillStanding }
import ./helpers/accounts { joined }
import ./helpers/requests {
  add_pledge, add_walker, change_pledge, from_sponsor, pay, pay_up, per_lap, remove_pledge,
  seen_tally,
}
import ./helpers/schools { School, after_the_walk, after_three_payments, grans_bills, small_school }
import ./laps
import ./main { play }
import ./payments
import ./pledges
import ./walkathon

fn parts_paid(school: School) -> List<List<Cents>> {
  school.grans_lines().map(line => line.credits.map(it => it.part))
}

test "a payment is divided by what's left on its bills, and the rest is a gift" with scenarios {
  play(() => {
    school = after_three_payments()
    expect parts_paid(school) == [[1000, 1100, 1100], [400, 400], [1000]]
    expect school.last_receipt("Leo").gift == 500 and school.left_to_pay() == [0, 0, 1000]
    expect school.bo.send(Server.walkathon.totals()).collected == 5000
    for paid_up in [school.one_bill("Mia"), school.one_bill("Leo"), school.anns_bills()] {
      expect pay(school.ann, paid_up, 1.00) fails e and e.message == "Nothing is left to pay."
    }

    pay(school.admin, school.all_bills(), 10.01)
    expect parts_paid(school) == [[1000, 1100, 1100], [400, 400], [1000, 1000]]
  })
}

test "fractions of a cent are carried on to later bills" with scenarios {
  play(() => {
    school = grans_bills()
    pay(school.admin, school.all_bills(), 10.00)
    pay(school.admin, school.all_bills(), 0.01)
    pay(school.admin, school.all_bills(), 49.99)
    expect parts_paid(school) == [[533, 2667], [133, 667], [334, 1, 1665]]
    expect school.last_receipt("Sam").gift == 0
    for line in school.grans_lines() { expect line.bill.standing is :collected }
  })
}

test "a payment is from a cent to $10,000 over what's left" with scenarios {
  play(() => {
    school = grans_bills()
    School { ann, admin, .. } = school
    balance = school.one_bill("Mia")
    admin.send(Server.laps.reopen(seen_tally(admin, school.id("Sam"))))
    expect pay(ann, balance, 1.00) fails e and e.message.starts_with("Wait until")
    school.confirm("Sam", 15)
    expect PaidAmount.of(0.00) is none
    for too_much in [Dollars.units(1_003_201), Dollars.units(Int.max_value())] {
      expect pay(ann, balance, too_much, is_gift_meant: true) fails e
        and e.message == "Enter an amount of up to $10,032.00."
    }

    pay(ann, balance, 10_032.00, is_gift_meant: true)
    expect school.last_receipt("Mia").gift == 1_000_000
    ann.send(Server.payments.void(school.seen_payment("Mia")))
    expect school.left_to_pay() == [3200, 800, 2000]
  })
}

test "a gift needs a tick just when a bill is left out, whether or not that's paid" with scenarios {
  play(() => {
    school = grans_bills()
    School { ann, bo, admin, .. } = school
    if each(false, true) { pay_up(bo, school.one_bill("Sam")) }
    (caller, balance, is_asked) = each(
      (copy ann, school.one_bill("Mia"), true),
      (copy ann, school.anns_bills(), true),
      (copy admin, school.one_bill("Mia"), true),
      (copy admin, school.all_bills(), false),
    )
    (amount, before) = (Dollars.units(balance.left.sum() + 1), school.left_to_pay())
    if is_asked {
      expect pay(caller, balance, amount) fails e and e.field == "is_gift_meant"
      expect school.left_to_pay() == before
    }

    pay(caller, balance, amount, is_gift_meant: is_asked)
    expect school.last_receipt("Mia").gift == 1
  })
}

test "a payment is refused if what's left on any of its bills has changed" with scenarios {
  play(() => {
    school = grans_bills()
    School { ann, admin, .. } = school
    (mias, leos) = (school.one_bill("Mia"), school.one_bill("Leo"))
    pay(admin, mias, 5.00)
    expect pay(ann, mias, 5.00) fails e and e.code == "changed_elsewhere"

    // The sum stays the same.
    both = school.anns_bills()
    pay(ann, leos, 5.00)
    admin.send(Server.payments.void(school.seen_payment("Mia")))
    expect pay(ann, both, 5.00) fails e and e.code == "changed_elsewhere"
  })
}

test "only an organizer pays all of a sponsor's bills, and only a family all of its own"
    with scenarios {
  play(() => {
    school = grans_bills()
    for caller in [copy school.bo, copy school.max] {
      expect pay(caller, school.all_bills(), 1.00) fails e and e.kind is :forbidden
      expect pay(caller, school.anns_bills(), 1.00) fails e and e.kind is :not_found
    }

    expect pay(school.admin, school.anns_bills(), 1.00) fails e and e.kind is :forbidden
  })
}

test "of two payments that race for what's left, just one is saved" with scenarios {
  play(() => {
    school = grans_bills()
    attempts = [(copy school.ann, school.anns_bills()), (copy school.admin, school.all_bills())]
    simulate(only: [], () => {
      replies = tasks.map_index(2, i => {
        (caller, balance) = attempts[i]
        caller.post_call(Server.collecting.record(Seen.of(balance), Tender {
          amount: 30.00,
          method: :cash,
        }))
      })

      expect replies.count(reply => reply.status() == 200) == 1
      expect school.left_to_pay()
        == if replies[0].status() == 200 { [800, 200, 2000] } else { [1600, 400, 1000] }
    })
  })
}

test "a shared sponsor waits for another family's count, but the others don't" with scenarios {
  play(() => {
    school = small_school()
    School { ann, admin, .. } = school
    expect pay_up(ann, school.one_bill("Mia", "Pat")) fails e
      and e.message.starts_with("Wait until")
    school.confirm("Mia", 24)
    school.confirm("Leo", 12)
    pay_up(ann, school.one_bill("Mia", "Pat"))
    for caller in [copy ann, copy admin] {
      expect pay_up(caller, school.one_bill("Mia")) fails e
        and e.message == "Wait until all of Gran's walkers have their laps confirmed."
    }
  })
}

test "only the walker's family or an organizer can collect" with scenarios {
  play(() => {
    school = after_the_walk()
    bill = school.one_bill("Mia")
    for stranger in [copy school.bo, copy school.max] {
      expect pay_up(stranger, bill) fails e and e.kind is :not_found
    }

    pay_up(school.admin, bill)
    expect pay_up(school.ann, bill) fails e and e.message == "Nothing is left to pay."
  })
}

test "an amount that a recount has changed, or that's nothing, isn't collected" with scenarios {
  play(() => {
    school = after_the_walk()
    School { ann, bo, admin, .. } = school
    as_it_was = school.one_bill("Mia")
    admin.send(Server.laps.reopen(seen_tally(admin, school.id("Sam"))))
    school.confirm("Sam", 0)
    expect pay_up(ann, as_it_was) fails e and e.code == "changed_elsewhere"
    expect pay(bo, school.one_bill("Sam"), 1.00) fails e and e.message == "Nothing is left to pay."
  })
}

test "a stranger can't cut a bill that's due, or put it back to waiting" with scenarios {
  play(() => {
    (school, eve) = (after_the_walk(), joined("eve"))
    tiny_cap = from_sponsor("Pat", per_lap(0.01, 0.01))
    _ = eve.post_call(Server.pledges.add(add_walker(eve, "Nobody"), tiny_cap))
    bill = school.line("Mia", "Pat").bill
    expect bill.amount == 2500 and bill.standing is :due
  })
}

test "once a sponsor has paid, their shares are fixed until that's voided" with scenarios {
  play(() => {
    school = after_the_walk()
    School { ann, bo, admin, .. } = school
    pay(ann, school.one_bill("Mia"), 0.01)
    (for_sam, joes) = (school.line("Sam", "Gran").pledge, school.line("Mia", "Joe").pledge)
    why = "Money has been collected from Gran"
    expect add_pledge(bo, add_walker(bo, "Latecomer"), "Gran", :flat(5.00)) fails e
      and e.message.contains(why)
    expect change_pledge(admin, for_sam, "Nana", per_lap(1.00)) fails e and e.message.contains(why)
    expect remove_pledge(admin, for_sam) fails e and e.message.contains(why)
    reopening = Server.laps.reopen(seen_tally(admin, school.id("Sam")))
    expect admin.send(reopening) fails e and e.message.contains("has already paid")
    remove_pledge(admin, joes)

    admin.send(Server.payments.void(school.seen_payment("Mia")))
    admin.send(reopening)
  })
}

test "of a collection and a recount that race, just one happens" with scenarios {
  play(() => {
    school = after_the_walk()
    collecting = Server.collecting.record(Seen.of(school.one_bill("Mia")), Tender {
      amount: 32.00,
      method: :cash,
    })

    reopening = Server.laps.reopen(seen_tally(school.admin, school.id("Sam")))
    simulate(only: [], () => {
      replies = tasks.map_index(2, i => {
        if i == 0 { school.ann.post_call(collecting) } else { school.admin.post_call(reopening) }
      })

      expect replies.count(reply => reply.status() == 200) == 1
      expected: BillStanding = if replies[0].status() == 200 { :collected } else { :waiting }
      expect school.line("Mia", "Gran").bill.standing == expected
    })
  })
}

test "a payment that's sent again after a crash is saved once, and outlasts a restart"
    with scenarios {
  play(() => {
    school = after_the_walk()
    same_call = school.ann.with_header("idempotency-key", "from-gran")
    collecting = Server.collecting.record(Seen.of(school.one_bill("Mia")), Tender {
      amount: 5.00,
      method: :cash,
    })

    _ = simulate(() => same_call.post_call(collecting))
    _ = same_call.send(collecting)
    kill()
    start([])
    expect parts_paid(school) == [[500], [], []]
  })
}
