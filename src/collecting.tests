import tasks
import server/scenarios { kill, start }
import ./account { joined }
import ./books { School, small_school }
import ./caps { per_lap }
import ./laps { confirm_laps, seen_tally }
import ./main { play }
import ./payments { seen_payment }
import ./people { invited }
import ./pledges { add_pledge, change_pledge, from_sponsor, remove_pledge }
import ./walkers { add_walker }

// Gran's promises earn $48, $12 and $30, so her $60 is split into $32, $8 and $20. Joe's earns $12,
// and is capped at $11.25.
pub fn after_the_walk() -> School {
  school = small_school()
  confirm_laps(school.admin, school.mia, 24)
  confirm_laps(school.admin, school.leo, 12)
  confirm_laps(school.admin, school.sam, 15)
  school
}

pub fn seen_bill(school: School, walker_id: Str, sponsor: Str) -> Seen<Bill> {
  Seen.of(school.line(walker_id, sponsor).bill)
}

test "a shared sponsor waits for another family's count, but the others don't" with scenarios {
  play(() => {
    school = small_school()
    School { ann, admin, mia, leo, .. } = school
    expect ann.send(Server.collecting.collect(seen_bill(school, mia, "Pat"))) fails e
      and e.message.starts_with("Wait until")
    confirm_laps(admin, mia, 24)
    confirm_laps(admin, leo, 12)
    ann.send(Server.collecting.collect(seen_bill(school, mia, "Pat")))
    for caller in [copy ann, copy admin] {
      expect caller.send(Server.collecting.collect(seen_bill(school, mia, "Gran"))) fails e
        and e.message == "Wait until all of Gran's walkers have their laps confirmed."
    }
  })
}

test "only the walker's family or an organizer can collect" with scenarios {
  play(() => {
    school = after_the_walk()
    bill = seen_bill(school, school.mia, "Gran")
    for stranger in [copy school.bo, invited("max", :marshal).0] {
      expect stranger.send(Server.collecting.collect(bill)) fails e and e.kind is :not_found
    }

    school.admin.send(Server.collecting.collect(bill))
    expect school.ann.send(Server.collecting.collect(bill)) fails e
      and e.message == "That's already marked as collected."
  })
}

test "an amount that a recount has changed, or that's nothing, isn't collected" with scenarios {
  play(() => {
    school = after_the_walk()
    School { ann, bo, admin, mia, sam, .. } = school
    as_it_was = seen_bill(school, mia, "Gran")
    admin.send(Server.laps.reopen(seen_tally(admin, sam)))
    confirm_laps(admin, sam, 0)
    expect ann.send(Server.collecting.collect(as_it_was)) fails e and e.code == "changed_elsewhere"
    expect bo.send(Server.collecting.collect(seen_bill(school, sam, "Gran"))) fails e
      and e.message == "Gran owes nothing for this promise."
  })
}

test "a stranger can't cut a bill that's due, or put it back to waiting" with scenarios {
  play(() => {
    (school, eve) = (after_the_walk(), joined("eve"))
    tiny_cap = from_sponsor("Pat", per_lap(0.01, 0.01))
    _ = eve.post_call(Server.pledges.add(add_walker(eve, "Nobody"), tiny_cap))
    bill = school.line(school.mia, "Pat").bill
    expect bill.amount == 2500 and bill.standing is :due
  })
}

test "once a sponsor has paid, their shares are fixed until that's voided" with scenarios {
  play(() => {
    school = after_the_walk()
    School { ann, bo, admin, mia, sam, .. } = school
    ann.send(Server.collecting.collect(seen_bill(school, mia, "Gran")))
    (for_sam, joes) = (school.line(sam, "Gran").pledge, school.line(mia, "Joe").pledge)
    why = "Money has been collected from Gran"
    expect add_pledge(bo, add_walker(bo, "Latecomer"), "Gran", :flat(5.00)) fails e
      and e.message.contains(why)
    expect change_pledge(admin, for_sam, "Nana", per_lap(1.00)) fails e and e.message.contains(why)
    expect remove_pledge(admin, for_sam) fails e and e.message.contains(why)
    reopening = Server.laps.reopen(seen_tally(admin, sam))
    expect admin.send(reopening) fails e and e.message.contains("has already paid")
    remove_pledge(admin, joes)

    admin.send(Server.payments.void(seen_payment(school, mia)))
    admin.send(reopening)
  })
}

test "of a collection and a recount that race, just one happens" with scenarios {
  play(() => {
    school = after_the_walk()
    collecting = Server.collecting.collect(seen_bill(school, school.mia, "Gran"))
    reopening = Server.laps.reopen(seen_tally(school.admin, school.sam))
    simulate(only: [], () => {
      replies = tasks.map_index(2, i => {
        if i == 0 { school.ann.post_call(collecting) } else { school.admin.post_call(reopening) }
      })

      expect replies.count(reply => reply.status() == 200) == 1
      expected: Standing = if replies[0].status() == 200 { :collected } else { :waiting }
      expect school.line(school.mia, "Gran").bill.standing == expected
    })
  })
}

test "a collection that's sent again after a crash is saved, and outlasts a restart"
    with scenarios {
  play(() => {
    school = after_the_walk()
    same_call = school.ann.with_header("idempotency-key", "from-gran")
    collecting = Server.collecting.collect(seen_bill(school, school.mia, "Gran"))
    _ = simulate(() => same_call.post_call(collecting))
    same_call.send(collecting)
    kill()
    start([])
    bill = school.line(school.mia, "Gran").bill
    expect bill.standing is :collected and bill.amount == 3200
  })
}
