import calls { Edit, Seen }
import server/access_test { Customer }
import server/scenarios { anonymous }
import server/two_worlds
import ./account { joined, signed_in }
import ./books
import ./caps { per_lap }
import ./collecting
import ./laps { confirm_laps, enter_laps, seen_tally }
import ./main { play }
import ./people { invited }
import ./pledges { Details, add_pledge }
import ./walkers { Profile, add_walker }

// This finds each export by itself, and fails if a user can see or change what's another's, or use
// what's only for marshals and organizers.
test "each route keeps users apart" with scenarios {
  set_time_limit(5m)
  access_test.run(play, set_up_users, [
    :shared("/_calls/account/join"),
    :shared("/_calls/reset/*"),
    // A walker's share of a cap depends on other families. The tests below cover what's hidden.
    :shared_reply("/_calls/books/* /_calls/forecast/*"),
    :shared_reply("/_calls/walkathon/poster /_calls/walkathon/totals"),
  ])
}

// The test above lets a shared route send anything. Each of these plays a scene twice, changing
// only a secret, and fails if any route then sends an outsider something different.
test "only an organizer can tell what a family's email address is" with scenarios {
  set_time_limit(5m)
  two_worlds.run(play, worlds => {
    (admin, (bo, _)) = (signed_in("admin"), invited("bo"))
    _ = worlds.secretly_either(
      owner: admin,
      outsiders: [bo, anonymous()],
      () => admin.post_call(Server.people.invite("Ann", "ann@example.com", :family)),
      () => admin.post_call(Server.people.invite("Ann", "amy@example.com", :family)),
    )
  })
}

test "sharing a sponsor doesn't reveal who the other family's child is" with scenarios {
  set_time_limit(5m)
  two_worlds.run(play, worlds => {
    (ann, bo) = (joined("ann"), joined("bo"))
    (mia, sam) = (add_walker(ann, "Mia"), add_walker(bo, "Sam"))
    _ = (
      add_pledge(ann, mia, "Gran", per_lap(1.00, 9.00)),
      add_pledge(bo, sam, "Gran", :flat(5.00)),
    )
    was = ann.send(Server.books.one(mia)).profile
    _ = worlds.secretly_either(
      owner: ann,
      outsiders: [bo, anonymous()],
      () => ann.post_call(Server.walkers.update(mia, Edit.of(was, Profile {
        name: "Amy",
        class_name: "1A",
      }))),
      () => ann.post_call(Server.walkers.update(mia, Edit.of(was, Profile {
        name: "Zoe",
        class_name: "5C",
      }))),
    )
  })
}

test "neither another family nor a marshal can tell who a walker's sponsors are" with scenarios {
  set_time_limit(5m)
  two_worlds.run(play, worlds => {
    (ann, bo, (max, _)) = (joined("ann"), joined("bo"), invited("max", :marshal))
    (mia, sam) = (add_walker(ann, "Mia"), add_walker(bo, "Sam"))
    gran = add_pledge(bo, sam, "Gran", per_lap(1.00, 9.00)).details
    _ = worlds.secretly_either(
      owner: ann,
      outsiders: [bo, copy max, anonymous()],
      () => ann.post_call(Server.pledges.add(mia, Details { ..gran, name: "Edith" })),
      () => ann.post_call(Server.pledges.add(mia, Details { ..gran, name: "Nana" })),
    )
    enter_laps(max, mia, 5)
    max.send(Server.laps.confirm(seen_tally(max, mia)))
    max.send(Server.laps.reopen(seen_tally(max, mia)))
  })
}

const only_for_organizers =
  "/_calls/people/* /_calls/reports/* /_calls/sponsors/* /_calls/walkathon/update"

// This is called for each of two users, on one server. If the test can't make an export work, it
// prints a line to add here, and a release waits for that.
fn set_up_users(name: Str) -> Customer {
  (user, signed_out, admin) = (joined(name), joined("old-{name}"), signed_in("admin"))
  expect signed_out.post("/_calls/sign_out", "").status() == 204
  ((marshal, _), (leaver, leaver_id)) =
    (invited("marshal-{name}", :marshal), invited("left-{name}", :organizer))
  _ = add_pledge(leaver, add_walker(leaver, "Child of left-{name}"), "aunt-{name}", :flat(5.00))
  _ = add_pledge(user, add_walker(user, "Child of {name}"), "gran-{name}", per_lap(1.00, 30.00))
  finisher = add_walker(user, "Finisher of {name}")
  _ = add_pledge(user, finisher, "uncle-{name}", :flat(5.00))
  confirm_laps(admin, finisher, 10)
  user.send(Server.collecting.collect(Seen.of(user.send(Server.books.one(finisher)).lines[0].bill)))
  Customer {
    people: [user],
    staff: [copy admin, copy marshal],
    staff_only: [only_for_organizers, "/_calls/laps/*"],
    refused: [(signed_out, "/_calls/account/me"), (marshal, only_for_organizers)],
    leavers: [(leaver, admin.new_call(Server.people.set_disabled(leaver_id, true)))],
  }
}
