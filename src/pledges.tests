import server/scenarios
import ./books
import ./helpers/accounts { invited, joined, signed_in }
import ./helpers/requests {
  add_pledge, add_walker, change_pledge, confirm_laps, per_lap, remove_pledge,
}
import ./main { play }

test "a sponsor has one promise for each walker" with scenarios {
  play(() => {
    ann = joined("ann")
    (mia, leo) = (add_walker(ann, "Mia"), add_walker(ann, "Leo"))
    _ = (add_pledge(ann, mia, "Gran", :flat(5.00)), add_pledge(ann, leo, "Gran", :flat(5.00)))
    joe = add_pledge(ann, mia, "Joe", :flat(5.00))
    expect add_pledge(ann, mia, "Gran", per_lap(1.00)) fails e and e.message.contains("already on")
    expect change_pledge(ann, joe, "Gran", per_lap(1.00)) fails e
      and e.message.contains("already on")
    expect ann.send(Server.pledges.family_sponsors(leo)) == [joe.details]
  })
}

type Child = Int where 0 <= it <= 5
type Relative = gran | joe | pat

data Backing { child: Child, relative: Relative }

test "whoever asks, the suggestions are the siblings' sponsors whom the walker lacks" (
  backings: [Backing; 8],
) with scenarios {
  play(() => {
    // Each family has two children.
    families = [signed_in("admin"), joined("ann"), joined("bo")]
    ids = List.filled_by(6, child => add_walker(families[child / 2], "Child {child}"))
    for it in Set.of(backings) {
      _ = add_pledge(families[it.child / 2], ids[it.child], it.relative.name, :flat(5.00))
    }

    for child in 0..6 {
      wanted = Relative.all.filter(relative => {
        backed = backings.filter(it => it.relative == relative and it.child / 2 == child / 2)
        not backed.is_empty() and backed.all(it => it.child != child)
      })

      for asker in [0, child / 2] {
        offered = families[asker].send(Server.pledges.family_sponsors(ids[child]))
        expect offered.map(it => Text(it.name)).sorted() == wanted.map(it => Text(it.name))
      }
    }
  })
}

test "neither another family nor a marshal can touch a walker's promises" with scenarios {
  play(() => {
    (ann, (bo, _)) = (joined("ann"), invited("bo", each(:family, :marshal)))
    mia = add_walker(ann, "Mia")
    gran = add_pledge(ann, mia, "Gran", :flat(5.00))
    expect add_pledge(bo, mia, "Joe", :flat(5.00)) fails e and e.kind is :not_found
    expect change_pledge(bo, gran, "Gran", :flat(9.00)) fails e and e.kind is :not_found
    expect remove_pledge(bo, gran) fails e and e.kind is :not_found
  })
}

test "once the laps are confirmed, only an organizer can change the promises" with scenarios {
  play(() => {
    (ann, admin) = (joined("ann"), signed_in("admin"))
    mia = add_walker(ann, "Mia")
    gran = add_pledge(ann, mia, "Gran", per_lap(1.00))
    confirm_laps(admin, mia, 10)
    why = "Mia's laps are confirmed, so only an organizer can change this now."
    expect add_pledge(ann, mia, "Joe", :flat(5.00)) fails e and e.message == why
    expect change_pledge(ann, gran, "Gran", per_lap(9.00)) fails e and e.message == why
    expect remove_pledge(ann, gran) fails e and e.message == why

    change_pledge(admin, gran, "Gran", per_lap(2.00))
    expect ann.send(Server.books.one(mia)).lines[0].pledge.details.terms == per_lap(2.00)
  })
}

test "only an organizer can add a latecomer to a sponsor who has been billed" with scenarios {
  play(() => {
    (ann, admin) = (joined("ann"), signed_in("admin"))
    (mia, leo) = (add_walker(ann, "Mia"), add_walker(ann, "Leo"))
    _ = add_pledge(ann, mia, "Gran", per_lap(1.00))
    confirm_laps(admin, mia, 10)
    joe = add_pledge(ann, leo, "Joe", :flat(5.00))
    why = "What Gran owes has been worked out, so ask an organizer to add this promise."
    expect add_pledge(ann, leo, "Gran", :flat(5.00)) fails e and e.message == why
    expect change_pledge(ann, joe, "Gran", :flat(5.00)) fails e and e.message == why

    // Gran is then waiting for Leo's count, so his family can correct the promise as usual.
    change_pledge(ann, add_pledge(admin, leo, "Gran", :flat(5.00)), "Gran", :flat(6.00))
    expect ann.send(Server.books.one(leo)).lines[1].bill.amount == 600
  })
}

test "a screen that's behind can't overwrite or remove a newer promise" with scenarios {
  play(() => {
    ann = joined("ann")
    as_it_was = add_pledge(ann, add_walker(ann, "Mia"), "Gran", per_lap(1.00))
    change_pledge(ann, as_it_was, "Gran", per_lap(1.00, 20.00))
    expect change_pledge(ann, as_it_was, "Gran", per_lap(2.00)) fails e
      and e.code == "changed_elsewhere"
    expect remove_pledge(ann, as_it_was) fails e and e.code == "changed_elsewhere"
  })
}

test "a walker can have 200 promises, and no more" with scenarios {
  play(() => {
    ann = joined("ann")
    mia = add_walker(ann, "Mia")
    for number in 1..=200 { _ = add_pledge(ann, mia, "Friend {number}", :flat(1.00)) }
    expect add_pledge(ann, mia, "Gran", :flat(1.00)) fails e and e.message.contains("up to 200")
  })
}
