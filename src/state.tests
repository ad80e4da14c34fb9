// These tests break each rule in `State.rules` on purpose. The mutations never do, so nothing else
// would notice if a rule were weakened or removed.

// Ann's Mia has 10 laps confirmed, and Bo's Sam has 30 that aren't.
fn sample() -> State {
  var db = State {}
  db.walkers.insert("mia", walker_of("ann"))
  db.walkers.insert("sam", walker_of("bo"))
  set_count(edit db, "mia", 10, true)
  set_count(edit db, "sam", 30, false)
  db
}

fn walker_of(family: Str, name: Str = "A child") -> Private<Walker> {
  Private(family, Walker { name, class_name: "3B", lap_goal: 20 })
}

fn set_count(edit db: State, walker_id: Str, laps: Laps, is_confirmed: Bool) {
  db.counts.put(walker_id, Count { laps, is_confirmed, marshal_id: "max", revision: 1 })
}

fn State.allows(self, user_id: Str, role: Role, make_edit: fn(edit State)) -> Bool {
  var after = copy self, tx = saved_state.fake_tx(user_id, Moment.epoch(), role.rank())
  make_edit(edit after)
  saved_state.run_rules(self, after, edit tx)
  tx.broken_rule is none
}

test "only an organizer sets another's name" {
  expect sample().allows("ann", :family, db => db.names.put("ann", "Ann"))
  expect sample().allows("bo", :organizer, db => db.names.put("ann", "Ann"))
  expect not sample().allows("bo", :marshal, db => db.names.put("ann", "Ann"))
}

test "a family changes only its own walkers, until they're confirmed" {
  expect sample().allows("bo", :family, db => db.walkers.put("sam", walker_of("bo", "Sam")))
  expect sample().allows("olga", :organizer, db => db.walkers.put("mia", walker_of("ann", "Mia")))
  expect not sample().allows("ann", :marshal, db => db.walkers.put("mia", walker_of("ann", "Mia")))
  expect not sample().allows("ann", :marshal, db => db.walkers.put("sam", walker_of("bo", "Sam")))
  expect not sample()
    .allows("bo", :family, db => db.walkers.put(each("sam", "leo"), walker_of("ann")))
}

test "walkers can't change lap counts" {
  expect sample().allows("ann", :marshal, db => set_count(edit db, "sam", 31, true))
  expect not sample().allows("ann", :family, db => set_count(edit db, "sam", 31, false))
  expect not sample()
    .allows("bo", each(:family, :marshal, :organizer), db => set_count(edit db, "sam", 31, false))
  expect not sample().allows("bo", :family, db => db.counts.remove("sam"))
}

test "a confirmed count is reopened first" {
  expect sample().allows("max", :marshal, db => set_count(edit db, "mia", 10, false))
  expect not sample()
    .allows("max", :organizer, db => set_count(edit db, "mia", 11, each(true, false)))
  expect not sample().allows("max", :organizer, db => db.counts.remove("mia"))
}
