import server/scenarios
import ./books { School }
import ./collecting { after_the_walk, after_three_payments, left_to_pay, one_bill }
import ./helpers/accounts { invited }
import ./helpers/requests { pay_up }
import ./main { play }
import ./people

// The newest payment on a bill, as an organizer sees it.
pub fn last_receipt(school: School, walker_id: Str, sponsor: Str = "Gran") -> Receipt {
  school.line(walker_id, sponsor).credits.last()?.receipt else panic("nothing is paid")
}

pub fn seen_payment(school: School, walker_id: Str) -> Seen<Status> {
  Seen.of(last_receipt(school, walker_id).status)
}

test "only its own family or an organizer can void a payment" with scenarios {
  play(() => {
    school = after_the_walk()
    pay_up(school.ann, one_bill(school, school.mia))
    voiding = Server.payments.void(seen_payment(school, school.mia))
    for stranger in [copy school.bo, invited("max", :marshal).0] {
      expect stranger.send(voiding) fails e and e.kind is :not_found
    }

    each(copy school.ann, copy school.admin).send(voiding)
    expect school.line(school.mia, "Gran").credits.is_empty()
  })
}

test "a family's late Void doesn't touch the payment that an organizer has recorded since"
    with scenarios {
  play(() => {
    school = after_the_walk()
    School { ann, admin, mia, .. } = school
    pay_up(ann, one_bill(school, mia))
    voiding = Server.payments.void(seen_payment(school, mia))
    admin.send(voiding)
    pay_up(admin, one_bill(school, mia))
    expect ann.send(voiding) fails e and e.message == "That payment is already void."
    expect school.line(mia, "Gran").bill.paid == 3200
  })
}

test "a former organizer's payment stays in their name, but is out of their reach" with scenarios {
  play(() => {
    (school, (olga, olga_id)) = (after_the_walk(), invited("olga", :organizer))
    pay_up(olga, one_bill(school, school.mia))
    school.admin.send(Server.people.set_role(olga_id, :marshal))
    voiding = Server.payments.void(seen_payment(school, school.mia))
    for caller in [olga, copy school.ann] {
      expect caller.send(voiding) fails e and e.kind is :not_found
    }

    expect school.line(school.mia, "Gran").credits[0].recorder == "olga"
  })
}

test "a void payment counts toward nothing, and the others keep their parts and gifts"
    with scenarios {
  play(() => {
    school = after_three_payments()
    school.admin.send(Server.payments.void(seen_payment(school, school.sam)))
    expect left_to_pay(school) == [1100, 400, 2000] and last_receipt(school, school.mia).gift == 500
  })
}

test "of an organizer's payment, a family gets only its part, the method, the date and the name"
    with scenarios {
  play(() => {
    school = after_three_payments()
    at = school.line(school.sam, "Gran").credits[0].at
    check = Credit { part: 1000, method: :check, recorder: "Organizer", at, receipt: none }
    expect school.bo.send(Server.books.mine())[0].lines[0].credits == [copy check]
    expect school.ann.send(Server.books.mine())[0].lines[0].credits[1]
      == Credit { ..check, part: 1100 }
    expect school.bo.send(Server.payments.void(seen_payment(school, school.sam))) fails e
      and e.kind is :not_found
  })
}
