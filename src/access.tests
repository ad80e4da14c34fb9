import server/access_test { Customer }
import server/scenarios
import ./books
import ./helpers/accounts { invited, joined, signed_in }
import ./helpers/requests {
  add_pledge, add_walker, confirm_laps, first_balance, pay, per_lap, remove_walker,
}
import ./main { play }
import ./people

// This finds each export by itself, and fails if a user can see or change what's another's, or use
// what's only for marshals and organizers.
test "each route keeps users apart" with scenarios {
  set_time_limit(5m)
  access_test.run(play, set_up_users, [
    :shared("/_calls/account/join"),
    :shared("/_calls/reset/*"),
    // A walker's share of a cap depends on other families. privacy.tests covers what's hidden.
    :shared_reply("/_calls/books/* /_calls/forecast/*"),
    :shared_reply("/_calls/walkathon/poster /_calls/walkathon/totals"),
  ])
}

const only_for_organizers = "/_calls/people/* /_calls/reports/* /_calls/school_code/* /_calls/sponsors/* /_calls/treasury/overview /_calls/treasury/receive /_calls/treasury/receive_all /_calls/walkathon/update"

// This is called for each of two users, on one server. If the test can't make an export work, it
// prints a line to add here, and a release waits for that.
fn set_up_users(name: Str) -> Customer {
  (user, signed_out, admin) = (joined(name), joined("old-{name}"), signed_in("admin"))
  expect signed_out.post("/_calls/sign_out", "").status() == 204
  ((marshal, _), (leaver, leaver_id)) =
    (invited("marshal-{name}", :marshal), invited("left-{name}", :organizer))
  _ = add_pledge(leaver, add_walker(leaver, "Child of left-{name}"), "aunt-{name}", :flat(5.00))
  _ = add_pledge(user, add_walker(user, "Child of {name}"), "gran-{name}", per_lap(1.00, 30.00))
  remove_walker(user, user.send(Server.books.one(add_walker(user, "Dropout of {name}"))))
  finisher = add_walker(user, "Finisher of {name}")
  _ = add_pledge(user, finisher, "uncle-{name}", :flat(5.00))
  confirm_laps(admin, finisher, 10)
  pay(user, first_balance(user, finisher), 2.00, note: "From {name}")
  Customer {
    people: [user],
    staff: [copy admin, copy marshal],
    staff_only: [only_for_organizers, "/_calls/laps/*"],
    refused: [(signed_out, "/_calls/account/me"), (marshal, only_for_organizers)],
    leavers: [(leaver, admin.new_call(Server.people.set_disabled(leaver_id, true)))],
  }
}
