import server/scenarios
import ./books
import ./helpers/accounts { invited }
import ./helpers/requests { pay_up }
import ./helpers/schools { School, after_the_walk, after_three_payments }
import ./main { play }
import ./people

test "only its own family or an organizer can void a payment" with scenarios {
  play(() => {
    school = after_the_walk()
    pay_up(school.ann, school.one_bill("Mia"))
    voiding = Server.payments.void(school.seen_payment("Mia"))
    for stranger in [copy school.bo, copy school.max] {
      expect stranger.send(voiding) fails e and e.kind is :not_found
    }

    each(copy school.ann, copy school.admin).send(voiding)
    expect school.line("Mia", "Gran").credits.is_empty()
  })
}

test "a family's late Void doesn't touch the payment that an organizer has recorded since"
    with scenarios {
  play(() => {
    school = after_the_walk()
    School { ann, admin, .. } = school
    pay_up(ann, school.one_bill("Mia"))
    voiding = Server.payments.void(school.seen_payment("Mia"))
    admin.send(voiding)
    pay_up(admin, school.one_bill("Mia"))
    expect ann.send(voiding) fails e and e.message == "That payment is already void."
    expect school.line("Mia", "Gran").bill.paid == 3200
  })
}

test "a former organizer's payment stays in their name, but is out of their reach" with scenarios {
  play(() => {
    (school, (olga, olga_id)) = (after_the_walk(), invited("olga", :organizer))
    pay_up(olga, school.one_bill("Mia"))
    school.admin.send(Server.people.set_role(olga_id, :marshal))
    voiding = Server.payments.void(school.seen_payment("Mia"))
    for caller in [olga, copy school.ann] {
      expect caller.send(voiding) fails e and e.kind is :not_found
    }

    expect school.line("Mia", "Gran").credits[0].recorder == "olga"
  })
}

test "a void payment counts toward nothing, and the others keep their parts and gifts"
    with scenarios {
  play(() => {
    school = after_three_payments()
    school.admin.send(Server.payments.void(school.seen_payment("Sam")))
    expect school.left_to_pay() == [1100, 400, 2000] and school.last_receipt("Mia").gift == 500
  })
}

test "of an organizer's payment, a family gets only its part, the method, the date and the name"
    with scenarios {
  play(() => {
    school = after_three_payments()
    at = school.line("Sam", "Gran").credits[0].at
    check = Credit { part: 1000, method: :check, recorder: "Organizer", at, receipt: none }
    expect school.bo.send(Server.books.mine())[0].lines[0].credits == [copy check]
    expect school.ann.send(Server.books.mine())[0].lines[0].credits[1]
      == Credit { ..check, part: 1100 }
    expect school.bo.send(Server.payments.void(school.seen_payment("Sam"))) fails e
      and e.kind is :not_found
  })
}
