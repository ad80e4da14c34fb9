// These tests break each rule in `State.rules` on purpose. The mutations never do, so nothing else
// would notice if a rule were weakened or removed.
import ./caps { per_lap }

// Ann's Mia has 10 laps confirmed, and Bo's Sam has 30 that aren't. Gran gives each $1 a lap, up to
// $20, so Mia's share is $5.
fn sample() -> State {
  var db = State {}
  db.walkers.insert("mia", walker_of("ann"))
  db.walkers.insert("sam", walker_of("bo"))
  set_count(edit db, "mia", 10, true)
  set_count(edit db, "sam", 30, false)
  db.pledges.insert("for mia", pledge_to("mia"))
  db.pledges.insert("for sam", pledge_to("sam"))
  db
}

fn pledge_to(
  walker_id: Str,
  sponsor_key: Str = "gran",
  terms: Terms = per_lap(1.00, 20.00),
) -> Pledge {
  sponsor = sponsor_of(if walker_id == "sam" { "bo" } else { "ann" })
  Pledge { walker_id, sponsor_key, sponsor, terms }
}

fn sponsor_of(family: Str) -> Private<Sponsor> {
  Private(family, Sponsor { name: "A sponsor", contact: "" })
}

fn walker_of(
  family: Str,
  name: Str = "A child",
  class_name: Str = "3B",
  lap_goal: Int = 20,
) -> Private<Walker> {
  Private(family, Walker { name, class_name, lap_goal })
}

fn set_count(edit db: State, walker_id: Str, laps: Laps, is_confirmed: Bool) {
  db.counts.put(walker_id, Count { laps, is_confirmed, marshal_id: "max", revision: 1 })
}

fn State.allows(self, user_id: Str, role: Role, make_edit: fn(edit State)) -> Bool {
  var after = copy self, tx = saved_state.fake_tx(user_id, Moment.epoch(), role.rank())
  make_edit(edit after)
  saved_state.run_rules(self, after, edit tx)
  tx.broken_rule is none
}

test "only an organizer edits the walkathon" {
  expect sample().allows("olga", :organizer, db => { db.walkathon.name = "Fun run" })
  expect not sample().allows("max", :marshal, db => { db.walkathon.name = "Fun run" })
}

test "only an organizer makes, replaces or turns off the school code" {
  (role, with_code) = (each(Role.all), State { ..sample(), school_code: for_organizers("OLD") })
  is_allowed = role is :organizer
  expect each(sample(), copy with_code)
      .allows("ann", role, db => { db.school_code = for_organizers("NEW") })
    == is_allowed
  expect with_code.allows("ann", role, db => { db.school_code = none }) == is_allowed
}

test "only an organizer sets another's name" {
  expect sample().allows("ann", :family, db => db.names.put("ann", "Ann"))
  expect sample().allows("bo", :organizer, db => db.names.put("ann", "Ann"))
  expect not sample().allows("bo", :marshal, db => db.names.put("ann", "Ann"))
}

test "a family changes only its own walkers, until they're confirmed" {
  expect sample().allows("bo", :family, db => db.walkers.put("sam", walker_of("bo", lap_goal: 40)))
  expect sample().allows("olga", :organizer, db => db.walkers.put("mia", walker_of("ann", "Mia")))
  expect not sample().allows("ann", :marshal, db => db.walkers.put("mia", walker_of("ann", "Mia")))
  expect not sample().allows("ann", :marshal, db => db.walkers.put("sam", walker_of("bo", "Sam")))
  expect not sample()
    .allows("bo", :family, db => db.walkers.put(each("sam", "leo"), walker_of("ann")))
}

test "walkers can't change lap counts" {
  expect sample().allows("ann", :marshal, db => set_count(edit db, "sam", 31, true))
  expect not sample().allows("ann", :family, db => set_count(edit db, "sam", 31, false))
  expect not sample()
    .allows("bo", each(:family, :marshal, :organizer), db => set_count(edit db, "sam", 31, false))
  expect not sample().allows("bo", :family, db => db.counts.remove("sam"))
}

test "a family can't give a count to another child" {
  (role, uncounted) = (each(Role.all), State { ..sample(), counts: store.Table() })
  other_child = each(walker_of("bo", "Leo"), walker_of("bo", class_name: "1A"))
  expect not sample().allows("bo", role, db => db.walkers.put("sam", other_child))
  expect uncounted.allows("bo", role, db => db.walkers.put("sam", other_child))
  expect sample().allows("olga", :organizer, db => db.walkers.put("sam", other_child))
}

test "a confirmed count is reopened first" {
  expect sample().allows("max", :marshal, db => set_count(edit db, "mia", 10, false))
  expect not sample()
    .allows("max", :organizer, db => set_count(edit db, "mia", 11, each(true, false)))
  expect not sample().allows("max", :organizer, db => db.counts.remove("mia"))
}

test "a family changes only its own pledges, until the walker is confirmed" {
  expect sample().allows("bo", :family, db => db.pledges.put("new", pledge_to("sam", "joe")))
  expect sample().allows("olga", :organizer, db => db.pledges.remove("for mia"))
  expect not sample().allows("ann", :marshal, db => db.pledges.remove(each("for mia", "for sam")))
  expect not sample()
    .allows("ann", :marshal, db => db.pledges.put("new", pledge_to(each("mia", "sam"), "joe")))
}

test "each pledge and count has a walker" {
  expect not sample().allows("olga", :organizer, db => db.pledges.put("new", pledge_to("nobody")))
  (removes_count, removes_pledge) = (each(true, false), each(true, false))
  is_allowed = sample().allows("olga", :organizer, db => {
    db.walkers.remove("sam")
    if removes_count { db.counts.remove("sam") }
    if removes_pledge { db.pledges.remove("for sam") }
  })

  expect is_allowed == (removes_count and removes_pledge)
}

test "a sponsor has one pledge for each walker" {
  expect not sample().allows("olga", :organizer, db => db.pledges.put("new", pledge_to("sam")))
  expect not sample().allows("olga", :organizer, db => db.pledges.put("for mia", pledge_to("sam")))

  // From no pledges at all, as at a start.
  db = State { ..sample(), pledges: store.Table() }
  second = each("mia", "sam")
  is_allowed = db.allows("olga", :organizer, after => {
    after.pledges.put("first", pledge_to("sam"))
    after.pledges.put("second", pledge_to(second))
  })

  expect is_allowed == (second == "mia")
}

test "a pledge's sponsor is private to its walker's family" {
  owner = each("bo", "ann", "olga")
  pledge = Pledge { ..pledge_to("sam", "joe"), sponsor: sponsor_of(owner) }
  expect sample().allows("olga", :organizer, db => db.pledges.put("new", pledge)) == (owner == "bo")
}

// Sam's count is confirmed too.
fn after_the_walk() -> State {
  var db = sample()
  set_count(edit db, "sam", 30, true)
  db
}

test "only an organizer adds to a sponsor who has been billed" {
  is_billed = each(true, false)
  var start = if is_billed { after_the_walk() } else { sample() }
  start.walkers.insert("leo", walker_of("ann"))
  role = each(Role.all)
  expect start.allows("ann", role, db => db.pledges.put("new", pledge_to("leo", "joe")))
  expect start.allows("ann", role, db => db.pledges.put("new", pledge_to("leo")))
    == (role is :organizer or not is_billed)
}

fn collect_for_mia(
  edit db: State,
  amount: Cents = 500,
  sponsor_key: Str = "gran",
  marker_id: Text? = "ann",
) {
  db.collections.put((sponsor_key, "for mia"), Collection { amount, at: Moment.epoch(), marker_id })
}

test "nothing is collected until all of the sponsor's walkers are confirmed" {
  expect after_the_walk().allows("ann", :family, db => collect_for_mia(edit db))
  expect not sample()
    .allows("ann", :organizer, db => collect_for_mia(edit db, sponsor_key: each("gran", "joe")))
}

test "what's collected is what's owed" {
  expect not after_the_walk()
    .allows("ann", :organizer, db => collect_for_mia(edit db, each(499, 501, 1000)))
}

test "a family marks only its own collections" {
  expect after_the_walk()
    .allows("olga", :organizer, db => collect_for_mia(edit db, marker_id: "olga"))
  expect not after_the_walk()
    .allows("bo", :marshal, db => collect_for_mia(edit db, marker_id: "bo"))
}

test "a collection keeps who marked it" {
  (role, marker_id) = (each(Role.all), each<Text?>("ann", "olga", none))
  expect after_the_walk().allows("ann", role, db => collect_for_mia(edit db, marker_id: marker_id))
    == (marker_id == "ann")
}

test "only an organizer undoes another's mark, and nobody takes it over" {
  (role, marker_id) = (each(Role.all), each<Text?>("ann", "olga", none))
  var paid = after_the_walk()
  collect_for_mia(edit paid, marker_id: marker_id)
  expect paid.allows("ann", role, db => db.collections.remove(("gran", "for mia")))
    == (role is :organizer or marker_id != "olga")
  if marker_id != "ann" {
    expect not paid.allows("ann", role, db => collect_for_mia(edit db))
  }
}

test "once a sponsor has paid for one walker, nothing behind their shares can change" {
  var paid = after_the_walk()
  collect_for_mia(edit paid)
  paid.walkers.insert("leo", walker_of("ann"))
  expect paid.allows("olga", :organizer, db => db.pledges.put("new", pledge_to("sam", "joe")))
  expect not paid.allows("olga", :organizer, db => db.pledges.put("new", pledge_to("leo")))
  expect not paid.allows("olga", :organizer, db => db.pledges.remove("for sam"))
  expect not paid.allows("olga", :organizer, db => set_count(edit db, "sam", 30, false))
}
