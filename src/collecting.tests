import tasks
import server/scenarios { kill, start }
import ../share/money { Dollars }
import ./books { School, small_school }
import ./helpers/accounts { invited, joined, signed_in }
import ./helpers/requests {
  add_pledge, add_walker, balance_of, change_pledge, confirm_laps, from_sponsor, pay, pay_up,
  per_lap, remove_pledge, seen_tally,
}
import ./laps
import ./main { play }
import ./payments { last_receipt, seen_payment }
import ./pledges
import ./sponsors
import ./walkathon

// Gran's promises earn $48, $12 and $30, so her $60 is split into $32, $8 and $20. Joe's earns $12,
// and is capped at $11.25.
pub fn after_the_walk() -> School {
  school = small_school()
  confirm_laps(school.admin, school.mia, 24)
  confirm_laps(school.admin, school.leo, 12)
  confirm_laps(school.admin, school.sam, 15)
  school
}

// The same, with no sponsor but Gran.
pub fn grans_bills() -> School {
  (admin, ann, bo) = (signed_in("admin"), joined("ann"), joined("bo"))
  (mia, leo, sam) = (add_walker(ann, "Mia"), add_walker(ann, "Leo"), add_walker(bo, "Sam"))
  _ = add_pledge(ann, mia, "Gran", per_lap(2.00, 60.00))
  _ = add_pledge(ann, leo, "Gran", per_lap(1.00, 60.00))
  _ = add_pledge(bo, sam, "Gran", per_lap(2.00, 60.00))
  confirm_laps(admin, mia, 24)
  confirm_laps(admin, leo, 12)
  confirm_laps(admin, sam, 15)
  School { admin, ann, bo, mia, leo, sam }
}

pub fn one_bill(school: School, walker_id: Str, sponsor: Str = "Gran") -> Balance {
  balance_of(school.line(walker_id, sponsor).bill)
}

pub fn anns_bills(school: School) -> Balance {
  Balance { bills: :own(school.line(school.leo, "Gran").pledge.id), left: left_to_pay(school)[..2] }
}

pub fn all_bills(school: School) -> Balance {
  sponsor_key = school.admin.send(Server.sponsors.list())[0].sponsor_key
  Balance { bills: :all(sponsor_key), left: left_to_pay(school) }
}

// What's left on Gran's bills for Mia, Leo and Sam.
pub fn left_to_pay(school: School) -> List<Cents> {
  [copy school.mia, copy school.leo, copy school.sam].map(id => school.line(id, "Gran").bill.left)
}

// Ann holds $10 and $20, of which $5 is a gift. The school has a $25 check, and Sam has $10 left.
pub fn after_three_payments() -> School {
  school = grans_bills()
  pay(school.ann, one_bill(school, school.mia), 10.00)
  pay(school.admin, all_bills(school), 25.00, :check, "No. 1042")
  pay(school.ann, anns_bills(school), 20.00, is_gift_meant: true)
  school
}

fn parts_paid(school: School) -> List<List<Cents>> {
  [copy school.mia, copy school.leo, copy school.sam].map(
    id => school.line(id, "Gran").credits.map(it => it.part)
  )
}

test "a payment is divided by what's left on its bills, and the rest is a gift" with scenarios {
  play(() => {
    school = after_three_payments()
    expect parts_paid(school) == [[1000, 1100, 1100], [400, 400], [1000]]
    expect last_receipt(school, school.leo).gift == 500 and left_to_pay(school) == [0, 0, 1000]
    expect school.bo.send(Server.walkathon.totals()).collected == 5000
    for paid_up in [
      one_bill(school, school.mia),
      one_bill(school, school.leo),
      anns_bills(school),
    ] {
      expect pay(school.ann, paid_up, 1.00) fails e and e.message == "Nothing is left to pay."
    }

    pay(school.admin, all_bills(school), 10.01)
    expect parts_paid(school) == [[1000, 1100, 1100], [400, 400], [1000, 1000]]
  })
}

test "fractions of a cent are carried on to later bills" with scenarios {
  play(() => {
    school = grans_bills()
    pay(school.admin, all_bills(school), 10.00)
    pay(school.admin, all_bills(school), 0.01)
    pay(school.admin, all_bills(school), 49.99)
    expect parts_paid(school) == [[533, 2667], [133, 667], [334, 1, 1665]]
    expect last_receipt(school, school.sam).gift == 0
    for id in [copy school.mia, copy school.leo, copy school.sam] {
      expect school.line(id, "Gran").bill.standing is :collected
    }
  })
}

test "a payment is from a cent to $10,000 over what's left" with scenarios {
  play(() => {
    school = grans_bills()
    School { ann, admin, mia, sam, .. } = school
    balance = one_bill(school, mia)
    admin.send(Server.laps.reopen(seen_tally(admin, sam)))
    expect pay(ann, balance, 1.00) fails e and e.message.starts_with("Wait until")
    confirm_laps(admin, sam, 15)
    expect PaidAmount.of(0.00) is none
    for too_much in [Dollars.units(1_003_201), Dollars.units(Int.max_value())] {
      expect pay(ann, balance, too_much, is_gift_meant: true) fails e
        and e.message == "Enter an amount of up to $10,032.00."
    }

    pay(ann, balance, 10_032.00, is_gift_meant: true)
    expect last_receipt(school, mia).gift == 1_000_000
    ann.send(Server.payments.void(seen_payment(school, mia)))
    expect left_to_pay(school) == [3200, 800, 2000]
  })
}

test "a gift needs a tick just when a bill is left out, whether or not that's paid" with scenarios {
  play(() => {
    school = grans_bills()
    School { ann, bo, admin, mia, sam, .. } = school
    if each(false, true) { pay_up(bo, one_bill(school, sam)) }
    (caller, balance, is_asked) = each(
      (copy ann, one_bill(school, mia), true),
      (copy ann, anns_bills(school), true),
      (copy admin, one_bill(school, mia), true),
      (copy admin, all_bills(school), false),
    )
    (amount, before) = (Dollars.units(balance.left.sum() + 1), left_to_pay(school))
    if is_asked {
      expect pay(caller, balance, amount) fails e and e.field == "is_gift_meant"
      expect left_to_pay(school) == before
    }

    pay(caller, balance, amount, is_gift_meant: is_asked)
    expect last_receipt(school, mia).gift == 1
  })
}

test "a payment is refused if what's left on any of its bills has changed" with scenarios {
  play(() => {
    school = grans_bills()
    School { ann, admin, mia, leo, .. } = school
    (mias, leos) = (one_bill(school, mia), one_bill(school, leo))
    pay(admin, mias, 5.00)
    expect pay(ann, mias, 5.00) fails e and e.code == "changed_elsewhere"

    // The sum stays the same.
    both = anns_bills(school)
    pay(ann, leos, 5.00)
    admin.send(Server.payments.void(seen_payment(school, mia)))
    expect pay(ann, both, 5.00) fails e and e.code == "changed_elsewhere"
  })
}

test "only an organizer pays all of a sponsor's bills, and only a family all of its own"
    with scenarios {
  play(() => {
    school = grans_bills()
    for caller in [copy school.bo, invited("max", :marshal).0] {
      expect pay(caller, all_bills(school), 1.00) fails e and e.kind is :forbidden
      expect pay(caller, anns_bills(school), 1.00) fails e and e.kind is :not_found
    }

    expect pay(school.admin, anns_bills(school), 1.00) fails e and e.kind is :forbidden
  })
}

test "of two payments that race for what's left, just one is saved" with scenarios {
  play(() => {
    school = grans_bills()
    attempts = [(copy school.ann, anns_bills(school)), (copy school.admin, all_bills(school))]
    simulate(only: [], () => {
      replies = tasks.map_index(2, i => {
        (caller, balance) = attempts[i]
        caller.post_call(Server.collecting.record(Seen.of(balance), Tender {
          amount: 30.00,
          method: :cash,
        }))
      })

      expect replies.count(reply => reply.status() == 200) == 1
      expect left_to_pay(school)
        == if replies[0].status() == 200 { [800, 200, 2000] } else { [1600, 400, 1000] }
    })
  })
}

test "a shared sponsor waits for another family's count, but the others don't" with scenarios {
  play(() => {
    school = small_school()
    School { ann, admin, mia, leo, .. } = school
    expect pay_up(ann, one_bill(school, mia, "Pat")) fails e and e.message.starts_with("Wait until")
    confirm_laps(admin, mia, 24)
    confirm_laps(admin, leo, 12)
    pay_up(ann, one_bill(school, mia, "Pat"))
    for caller in [copy ann, copy admin] {
      expect pay_up(caller, one_bill(school, mia)) fails e
        and e.message == "Wait until all of Gran's walkers have their laps confirmed."
    }
  })
}

test "only the walker's family or an organizer can collect" with scenarios {
  play(() => {
    school = after_the_walk()
    bill = one_bill(school, school.mia)
    for stranger in [copy school.bo, invited("max", :marshal).0] {
      expect pay_up(stranger, bill) fails e and e.kind is :not_found
    }

    pay_up(school.admin, bill)
    expect pay_up(school.ann, bill) fails e and e.message == "Nothing is left to pay."
  })
}

test "an amount that a recount has changed, or that's nothing, isn't collected" with scenarios {
  play(() => {
    school = after_the_walk()
    School { ann, bo, admin, mia, sam, .. } = school
    as_it_was = one_bill(school, mia)
    admin.send(Server.laps.reopen(seen_tally(admin, sam)))
    confirm_laps(admin, sam, 0)
    expect pay_up(ann, as_it_was) fails e and e.code == "changed_elsewhere"
    expect pay(bo, one_bill(school, sam), 1.00) fails e and e.message == "Nothing is left to pay."
  })
}

test "a stranger can't cut a bill that's due, or put it back to waiting" with scenarios {
  play(() => {
    (school, eve) = (after_the_walk(), joined("eve"))
    tiny_cap = from_sponsor("Pat", per_lap(0.01, 0.01))
    _ = eve.post_call(Server.pledges.add(add_walker(eve, "Nobody"), tiny_cap))
    bill = school.line(school.mia, "Pat").bill
    expect bill.amount == 2500 and bill.standing is :due
  })
}

test "once a sponsor has paid, their shares are fixed until that's voided" with scenarios {
  play(() => {
    school = after_the_walk()
    School { ann, bo, admin, mia, sam, .. } = school
    pay(ann, one_bill(school, mia), 0.01)
    (for_sam, joes) = (school.line(sam, "Gran").pledge, school.line(mia, "Joe").pledge)
    why = "Money has been collected from Gran"
    expect add_pledge(bo, add_walker(bo, "Latecomer"), "Gran", :flat(5.00)) fails e
      and e.message.contains(why)
    expect change_pledge(admin, for_sam, "Nana", per_lap(1.00)) fails e and e.message.contains(why)
    expect remove_pledge(admin, for_sam) fails e and e.message.contains(why)
    reopening = Server.laps.reopen(seen_tally(admin, sam))
    expect admin.send(reopening) fails e and e.message.contains("has already paid")
    remove_pledge(admin, joes)

    admin.send(Server.payments.void(seen_payment(school, mia)))
    admin.send(reopening)
  })
}

test "of a collection and a recount that race, just one happens" with scenarios {
  play(() => {
    school = after_the_walk()
    collecting = Server.collecting.record(Seen.of(one_bill(school, school.mia)), Tender {
      amount: 32.00,
      method: :cash,
    })

    reopening = Server.laps.reopen(seen_tally(school.admin, school.sam))
    simulate(only: [], () => {
      replies = tasks.map_index(2, i => {
        if i == 0 { school.ann.post_call(collecting) } else { school.admin.post_call(reopening) }
      })

      expect replies.count(reply => reply.status() == 200) == 1
      expected: Standing = if replies[0].status() == 200 { :collected } else { :waiting }
      expect school.line(school.mia, "Gran").bill.standing == expected
    })
  })
}

test "a payment that's sent again after a crash is saved once, and outlasts a restart"
    with scenarios {
  play(() => {
    school = after_the_walk()
    same_call = school.ann.with_header("idempotency-key", "from-gran")
    collecting = Server.collecting.record(Seen.of(one_bill(school, school.mia)), Tender {
      amount: 5.00,
      method: :cash,
    })

    _ = simulate(() => same_call.post_call(collecting))
    _ = same_call.send(collecting)
    kill()
    start([])
    expect parts_paid(school) == [[500], [], []]
  })
}
