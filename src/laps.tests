import tasks
import server/scenarios { anonymous, kill, start, wait }
import ./books
import ./helpers/accounts { invited, joined, signed_in }
import ./helpers/classes { Meanwhile, at_the_finish, change_class }
import ./helpers/requests {
  add_lap, add_walker, confirm_laps, enter_laps, first_balance, pay, seen_class, seen_tally,
}
import ./main { play }
import ./people
import ./roles { Role }

test "nobody can change their own walker's count, whatever their role" with scenarios {
  play(() => {
    role = each<Role>(:family, :marshal, :organizer)
    ((ann, _), admin) = (invited("ann", role), signed_in("admin"))
    mia = add_walker(ann, "Mia")
    enter_laps(admin, mia, 12)
    seen = seen_tally(admin, mia)
    expect ann.send(Server.laps.enter(seen, 99, false)) fails e and e.kind is :forbidden
    expect add_lap(ann, mia) fails e and e.kind is :forbidden
    expect ann.send(Server.laps.confirm(seen)) fails e and e.kind is :forbidden
    admin.send(Server.laps.confirm(seen))
    expect ann.send(Server.laps.reopen(seen_tally(admin, mia))) fails e and e.kind is :forbidden
  })
}

test "a family can't see the desk, or count for a friend" with scenarios {
  play(() => {
    (mia, bo) = (add_walker(joined("ann"), "Mia"), joined("bo"))
    expect bo.send(Server.laps.desk()) fails e and e.kind is :forbidden
    expect add_lap(bo, mia) fails e and e.message == "Only a marshal can count laps."
  })
}

test "a count is entered before it's confirmed, and reopened before it's changed" with scenarios {
  play(() => {
    (mia, (max, _)) = (add_walker(joined("ann"), "Mia"), invited("max", :marshal))
    expect max.send(Server.laps.confirm(seen_tally(max, mia))) fails e
      and e.message == "Enter Mia's laps first, even if that's 0."
    confirm_laps(max, mia, 299)
    expect enter_laps(max, mia, 13) fails e and e.message.contains("already confirmed")
    expect max.send(Server.laps.add_one(mia, "first")) is :already_confirmed
    max.send(Server.laps.reopen(seen_tally(max, mia)))
    add_lap(max, mia)
    expect max.send(Server.laps.add_one(mia, "third")) is :over_the_limit
    expect seen_tally(max, mia).value.laps == 300
  })
}

test "a late Confirm doesn't undo a newer Reopen" with scenarios {
  play(() => {
    (mia, admin) = (add_walker(joined("ann"), "Mia"), signed_in("admin"))
    enter_laps(admin, mia, 12)
    confirming = Server.laps.confirm(seen_tally(admin, mia))
    admin.send(confirming)
    admin.send(Server.laps.reopen(seen_tally(admin, mia)))
    expect admin.send(confirming) fails e and e.message.contains("Mia's count has just changed")
  })
}

test "no lap is lost when marshals tally at the same time" with scenarios {
  play(() => {
    mia = add_walker(joined("ann"), "Mia")
    marshals = [invited("max", :marshal).0, signed_in("admin")]
    simulate(only: [], () => {
      _ = tasks.map_index(6, i => marshals[i % 2].post_call(Server.laps.add_one(mia, "tap {i}")))
    })

    expect seen_tally(marshals[0], mia).value.laps == 6
  })
}

test "a tap that's sent several times at once adds one lap for each marshal" with scenarios {
  play(() => {
    mia = add_walker(joined("ann"), "Mia")
    marshals = [invited("max", :marshal).0, signed_in("admin")]
    simulate(only: [], () => {
      _ = tasks.map_index(6, i => marshals[i % 2].post_call(Server.laps.add_one(mia, "a tap")))
    })

    expect seen_tally(marshals[0], mia).value.laps == 2
  })
}

test "a tap keeps its answer, whatever has happened since" with scenarios {
  play(() => {
    (mia, admin, (max, max_id)) =
      (add_walker(joined("ann"), "Mia"), signed_in("admin"), invited("max", :marshal))
    taps = ["first", "second", "third"].map(it => Server.laps.add_one(mia, it))
    enter_laps(admin, mia, 299)
    expect max.send(taps[0]) is :counted and max.send(taps[1]) is :over_the_limit
    confirm_laps(admin, mia, 12)
    expect max.send(taps[2]) is :already_confirmed
    admin.send(Server.laps.reopen(seen_tally(admin, mia)))
    if each(false, true) { admin.send(Server.people.set_role(max_id, :family)) }
    wait(48h)
    kill()
    start([])
    expect taps.map(it => max.send(it)) == [:counted, :over_the_limit, :already_confirmed]
    expect seen_tally(admin, mia).value.laps == 12
  })
}

// ## Confirming a class

test "a class is confirmed around a walker who has been paid for, and reopened singly"
    with scenarios {
  play(() => {
    school = at_the_finish()
    (max, cy) = (school.max, school.parent("Eli"))
    (sam, eli) = (school.id("Sam"), school.id("Eli"))
    pay(cy, first_balance(cy, eli), 18.00)
    (elis_book, elis_tally) = (cy.send(Server.books.one(eli)), seen_tally(max, eli).value)
    expect max.send(Server.laps.confirm_class(seen_class(max, "3B"))) == 3
    expect school.counts()
      == ["Mia 24 by max", "Sam 15 by max", "Zoe 0 by max", "Eli 18 by Organizer", "Leo 12"]
    expect cy.send(Server.books.one(eli)) == elis_book and seen_tally(max, eli).value == elis_tally

    max.send(Server.laps.reopen(seen_tally(max, sam)))
    expect school.counts()[..3] == ["Mia 24 by max", "Sam 15", "Zoe 0 by max"]
    confirm_laps(max, sam, 17)
    expect school.counts()[..3] == ["Mia 24 by max", "Sam 17 by max", "Zoe 0 by max"]
  })
}

test "a class that has changed since it was seen isn't confirmed" with scenarios {
  play(() => {
    school = at_the_finish()
    seen = seen_class(school.max, "3B")
    change_class(school, each(Meanwhile.all))
    before = school.desk()
    expect school.max.send(Server.laps.confirm_class(seen)) fails e
      and e.message == "Class 3B has just changed."
    expect school.desk() == before
  })
}

test "a change in another class doesn't stop one from being confirmed" with scenarios {
  play(() => {
    school = at_the_finish()
    seen = seen_class(school.max, "3B")
    add_lap(school.admin, school.id("Leo"))
    _ = add_walker(school.parent("Eli"), "Ivy", class_name: "1A")
    expect school.max.send(Server.laps.confirm_class(seen)) == 3
    expect school.counts()[4..] == ["Leo 13", "Ivy"]
  })
}

test "a family or a visitor can't confirm a class" with scenarios {
  play(() => {
    school = at_the_finish()
    (before, confirming) = (school.desk(), Server.laps.confirm_class(seen_class(school.max, "3B")))
    for family in [joined("di"), copy school.ann] {
      expect family.send(confirming) fails e and e.message == "Only a marshal can count laps."
    }

    expect anonymous().send(confirming) fails e and e.kind is :signed_out
    expect school.desk() == before
  })
}

test "confirming a class leaves the user's own walkers for another marshal" with scenarios {
  play(() => {
    school = at_the_finish()
    (di, _) = invited("di", each<Role>(:marshal, :organizer))
    (zed, _) = (add_walker(di, "Zed"), add_walker(di, "Una"))
    enter_laps(school.max, zed, 9)
    expect di.send(Server.laps.confirm_class(seen_class(di, "3B"))) == 3
    expect di.send(Server.laps.confirm_class(seen_class(di, "3B"))) == 0
    expect school.counts()[5..] == ["Zed 9", "Una"]
    expect school.max.send(Server.laps.confirm_class(seen_class(school.max, "3B"))) == 2
    expect school.counts()[5..] == ["Zed 9 by max", "Una 0 by max"]
  })
}

test "of two confirmations of a class and a lap at the same time, just one is accepted"
    with scenarios {
  play(() => {
    school = at_the_finish()
    confirming = Server.laps.confirm_class(seen_class(school.max, "3B"))
    simulate(only: [], () => {
      replies = tasks.map_index(3, i => match i {
        0 => school.max.post_call(confirming)
        1 => school.admin.post_call(confirming)
        else => school.admin.post_call(Server.laps.add_one(school.id("Sam"), "a tap"))
      })

      // A refused lap is an answer, and not a failure.
      accepted = replies.map(it => it.status() < 300 and not it.body.contains("already_confirmed"))
      expect accepted.count(it => it) == 1
      expect school.counts()[..3] == match accepted.find(true) {
        some(0) => ["Mia 24 by max", "Sam 15 by max", "Zoe 0 by max"]
        some(1) => ["Mia 24 by Organizer", "Sam 15 by Organizer", "Zoe 0 by Organizer"]
        else => ["Mia 24", "Sam 16", "Zoe"]
      }
    })
  })
}
