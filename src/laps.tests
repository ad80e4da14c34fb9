import tasks
import server/scenarios { TestClient }
import ./account { joined, signed_in }
import ./main { play }
import ./people { invited }
import ./roles { Role }
import ./walkers { add_walker }

pub fn seen_tally(marshal: TestClient, walker_id: Str) -> Seen<Tally> {
  rows = marshal.send(Server.laps.desk())
  Seen.of((rows.first_where(it => it.tally.walker_id == walker_id) else panic("not listed")).tally)
}

pub fn enter_laps(marshal: TestClient, walker_id: Str, laps: Laps) {
  marshal.send(Server.laps.enter(seen_tally(marshal, walker_id), laps, false))
}

pub fn confirm_laps(marshal: TestClient, walker_id: Str, laps: Laps) {
  marshal.send(Server.laps.enter(seen_tally(marshal, walker_id), laps, true))
}

test "nobody can change their own walker's count, whatever their role" with scenarios {
  play(() => {
    role = each<Role>(:family, :marshal, :organizer)
    ((ann, _), admin) = (invited("ann", role), signed_in("admin"))
    mia = add_walker(ann, "Mia")
    enter_laps(admin, mia, 12)
    seen = seen_tally(admin, mia)
    expect ann.send(Server.laps.enter(seen, 99, false)) fails e and e.kind is :forbidden
    expect ann.send(Server.laps.add_one(mia)) fails e and e.kind is :forbidden
    expect ann.send(Server.laps.confirm(seen)) fails e and e.kind is :forbidden
    admin.send(Server.laps.confirm(seen))
    expect ann.send(Server.laps.reopen(seen_tally(admin, mia))) fails e and e.kind is :forbidden
  })
}

test "a family can't see the desk, or count for a friend" with scenarios {
  play(() => {
    (mia, bo) = (add_walker(joined("ann"), "Mia"), joined("bo"))
    expect bo.send(Server.laps.desk()) fails e and e.kind is :forbidden
    expect bo.send(Server.laps.add_one(mia)) fails e
      and e.message == "Only a marshal can count laps."
  })
}

test "a count is entered before it's confirmed, and reopened before it's changed" with scenarios {
  play(() => {
    (mia, (max, _)) = (add_walker(joined("ann"), "Mia"), invited("max", :marshal))
    expect max.send(Server.laps.confirm(seen_tally(max, mia))) fails e
      and e.message == "Enter Mia's laps first, even if that's 0."
    confirm_laps(max, mia, 299)
    expect enter_laps(max, mia, 13) fails e and e.message.contains("already confirmed")
    expect max.send(Server.laps.add_one(mia)) fails e and e.message.contains("already confirmed")
    max.send(Server.laps.reopen(seen_tally(max, mia)))
    max.send(Server.laps.add_one(mia))
    expect max.send(Server.laps.add_one(mia)) fails e and e.message.contains("over 300 laps")
  })
}

test "a late Confirm doesn't undo a newer Reopen" with scenarios {
  play(() => {
    (mia, admin) = (add_walker(joined("ann"), "Mia"), signed_in("admin"))
    enter_laps(admin, mia, 12)
    confirming = Server.laps.confirm(seen_tally(admin, mia))
    admin.send(confirming)
    admin.send(Server.laps.reopen(seen_tally(admin, mia)))
    expect admin.send(confirming) fails e and e.message.contains("Mia's count has just changed")
  })
}

test "no lap is lost when marshals tally at the same time" with scenarios {
  play(() => {
    mia = add_walker(joined("ann"), "Mia")
    marshals = [invited("max", :marshal).0, signed_in("admin")]
    simulate(only: [], () => {
      _ = tasks.map_index(6, i => marshals[i % 2].post_call(Server.laps.add_one(mia)))
    })

    expect seen_tally(marshals[0], mia).value.laps == 6
  })
}
