import server/scenarios
import ./books
import ./helpers/accounts { joined, signed_in }
import ./helpers/requests {
  add_pledge, add_walker, confirm_laps, enter_laps, remove_walker, seen_tally,
}
import ./laps
import ./main { play }

test "a family sees its own walkers, and no others" with scenarios {
  play(() => {
    (ann, bo) = (joined("ann"), joined("bo"))
    _ = (add_walker(ann, "Mia"), add_walker(bo, "Sam"), add_walker(ann, "Leo"))
    expect ann.send(Server.books.mine()).map(it => Text(it.profile.name)) == ["Mia", "Leo"]
  })
}

test "a class is one class in any alphabet, however it's spaced" with scenarios {
  play(() => {
    ann = joined("ann")
    for typed in ["3б", "e\u{301}toile", "room\u{a0} 5\u{a0}"] {
      _ = add_walker(ann, "A child", class_name: typed)
    }

    expect ann.send(Server.books.mine()).map(it => Text(it.profile.class_name))
      == ["3Б", "ÉTOILE", "ROOM 5"]
  })
}

test "an account can have 40 walkers, and no more" with scenarios {
  play(() => {
    teacher = joined("ann")
    for number in 1..=40 { _ = add_walker(teacher, "Child {number}") }
    expect add_walker(teacher, "One more") fails e
      and e.message == "An account can have up to 40 walkers."
  })
}

test "a family can't get rid of a count by removing or renaming the walker" with scenarios {
  play(() => {
    (ann, admin) = (joined("ann"), signed_in("admin"))
    mia = add_walker(ann, "Mia")
    enter_laps(admin, mia, 2)
    book = ann.send(Server.books.one(mia))
    expect remove_walker(ann, book) fails e and e.message.contains("has laps counted")

    confirm_laps(admin, mia, 2)
    profile = ann.send(Server.books.one(mia)).profile
    renaming = Server.walkers.update(mia, Edit.of(profile, Profile { ..profile, name: "Leo" }))
    expect ann.send(renaming) fails e and e.kind is :forbidden
    expect remove_walker(admin, book) fails e and e.message == "Reopen this walker's count first."

    admin.send(Server.laps.reopen(seen_tally(admin, mia)))
    remove_walker(admin, book)
    expect ann.send(Server.books.mine()).is_empty()
  })
}

test "a family can't swap two children's counts by swapping their names" with scenarios {
  play(() => {
    (ann, admin) = (joined("ann"), signed_in("admin"))
    (mia, leo) = (add_walker(ann, "Mia"), add_walker(ann, "Leo"))
    enter_laps(admin, mia, 2)
    enter_laps(admin, leo, 30)
    profiles = ann.send(Server.books.mine()).map(it => it.profile)
    _ = ann.post_call(Server.walkers.update(mia, Edit.of(profiles[0], profiles[1])))
    _ = ann.post_call(Server.walkers.update(leo, Edit.of(profiles[1], profiles[0])))
    desk = admin.send(Server.laps.desk())
    expect desk.map(row => "{row.tally.name}: {row.tally.laps else 0}") == ["Mia: 2", "Leo: 30"]
  })
}

// Tidying this class a second time would respell it, as it might one from an earlier release.
test "a new goal is never mistaken for a change of class" with scenarios {
  play(() => {
    ann = joined("ann")
    mia = add_walker(ann, "Mia", class_name: "\u{390}")
    enter_laps(signed_in("admin"), mia, 2)
    was = ann.send(Server.books.one(mia)).profile
    now = Profile { ..was, lap_goal: 40 }
    expect ann.send(Server.walkers.update(mia, Edit.of(was, now))) == now
  })
}

test "a walker isn't removed by a stranger, or with a promise that wasn't seen" with scenarios {
  play(() => {
    ann = joined("ann")
    mia = add_walker(ann, "Mia")
    as_it_was = ann.send(Server.books.one(mia))
    _ = add_pledge(ann, mia, "Gran", :flat(5.00))
    expect remove_walker(joined("bo"), ann.send(Server.books.one(mia))) fails e
      and e.kind is :not_found
    expect remove_walker(ann, as_it_was) fails e and e.code == "changed_elsewhere"
  })
}
