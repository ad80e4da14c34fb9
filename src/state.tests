// These tests break each rule in `State.rules` on purpose. The mutations never do, so nothing else
// would notice if a rule were weakened or removed.
import ./helpers/rows {
  all_confirmed, held_by, pledge_to, sample, set_count, sponsor_of, stamp, taken_by, walker_of,
}

fn State.allows(self, user_id: Str, role: Role, make_edit: fn(edit State)) -> Bool {
  var after = copy self, tx = saved_state.fake_tx(user_id, Moment.epoch(), role.rank())
  make_edit(edit after)
  saved_state.run_rules(self, after, edit tx)
  tx.broken_rule is none
}

test "only an organizer edits the walkathon" {
  expect sample().allows("olga", :organizer, db => { db.walkathon.name = "Fun run" })
  expect not sample().allows("max", :marshal, db => { db.walkathon.name = "Fun run" })
}

test "only an organizer makes, replaces or turns off the school code" {
  (role, with_code) = (each(Role.all), State { ..sample(), school_code: for_organizers("OLD") })
  is_allowed = role is :organizer
  expect each(sample(), copy with_code)
      .allows("ann", role, db => { db.school_code = for_organizers("NEW") })
    == is_allowed
  expect with_code.allows("ann", role, db => { db.school_code = none }) == is_allowed
}

test "only an organizer sets another's name" {
  expect sample().allows("ann", :family, db => db.names.put("ann", "Ann"))
  expect sample().allows("bo", :organizer, db => db.names.put("ann", "Ann"))
  expect not sample().allows("bo", :marshal, db => db.names.put("ann", "Ann"))
}

test "a family changes only its own walkers, until they're confirmed" {
  expect sample().allows("bo", :family, db => db.walkers.put("sam", walker_of("bo", lap_goal: 40)))
  expect sample().allows("olga", :organizer, db => db.walkers.put("mia", walker_of("ann", "Mia")))
  expect not sample().allows("ann", :marshal, db => db.walkers.put("mia", walker_of("ann", "Mia")))
  expect not sample().allows("ann", :marshal, db => db.walkers.put("sam", walker_of("bo", "Sam")))
  expect not sample()
    .allows("bo", :family, db => db.walkers.put(each("sam", "leo"), walker_of("ann")))
}

test "walkers can't change lap counts" {
  expect sample().allows("ann", :marshal, db => set_count(edit db, "sam", 31, true))
  expect not sample().allows("ann", :family, db => set_count(edit db, "sam", 31, false))
  expect not sample()
    .allows("bo", each(:family, :marshal, :organizer), db => set_count(edit db, "sam", 31, false))
  expect not sample().allows("bo", :family, db => db.counts.remove("sam"))
}

test "a tap is answered once" {
  var tapped = sample()
  tapped.taps.insert(("max", "old"), :already_confirmed)
  expect tapped.allows("max", :marshal, db => db.taps.put(("max", "new"), :counted))
  expect not tapped.allows("max", :family, db => db.taps.put(("max", "new"), :counted))
  expect not tapped.allows("olga", :organizer, db => db.taps.put(("max", "new"), :counted))
  expect not tapped.allows("max", :marshal, db => db.taps.put(("max", "old"), :counted))
  expect not tapped.allows("max", :marshal, db => db.taps.remove(("max", "old")))
}

test "a family can't give a count to another child" {
  (role, uncounted) = (each(Role.all), State { ..sample(), counts: store.Table() })
  other_child = each(walker_of("bo", "Leo"), walker_of("bo", class_name: "1A"))
  expect not sample().allows("bo", role, db => db.walkers.put("sam", other_child))
  expect uncounted.allows("bo", role, db => db.walkers.put("sam", other_child))
  expect sample().allows("olga", :organizer, db => db.walkers.put("sam", other_child))
}

test "a confirmed count is reopened first" {
  expect sample().allows("max", :marshal, db => set_count(edit db, "mia", 10, false))
  expect not sample()
    .allows("max", :organizer, db => set_count(edit db, "mia", 11, each(true, false)))
  expect not sample().allows("max", :organizer, db => db.counts.remove("mia"))
}

test "a family changes only its own pledges, until the walker is confirmed" {
  expect sample().allows("bo", :family, db => db.pledges.put("new", pledge_to("sam", "joe")))
  expect sample().allows("olga", :organizer, db => db.pledges.remove("for mia"))
  expect not sample().allows("ann", :marshal, db => db.pledges.remove(each("for mia", "for sam")))
  expect not sample()
    .allows("ann", :marshal, db => db.pledges.put("new", pledge_to(each("mia", "sam"), "joe")))
}

test "each pledge and count has a walker" {
  expect not sample().allows("olga", :organizer, db => db.pledges.put("new", pledge_to("nobody")))
  (removes_count, removes_pledge) = (each(true, false), each(true, false))
  is_allowed = sample().allows("olga", :organizer, db => {
    db.walkers.remove("sam")
    if removes_count { db.counts.remove("sam") }
    if removes_pledge { db.pledges.remove("for sam") }
  })

  expect is_allowed == (removes_count and removes_pledge)
}

test "a sponsor has one pledge for each walker" {
  expect not sample().allows("olga", :organizer, db => db.pledges.put("new", pledge_to("sam")))
  expect not sample().allows("olga", :organizer, db => db.pledges.put("for mia", pledge_to("sam")))

  // From no pledges at all, as at a start.
  db = State { ..sample(), pledges: store.Table() }
  second = each("mia", "sam")
  is_allowed = db.allows("olga", :organizer, after => {
    after.pledges.put("first", pledge_to("sam"))
    after.pledges.put("second", pledge_to(second))
  })

  expect is_allowed == (second == "mia")
}

test "a pledge's sponsor is private to its walker's family" {
  owner = each("bo", "ann", "olga")
  pledge = Pledge { ..pledge_to("sam", "joe"), sponsor: sponsor_of(owner) }
  expect sample().allows("olga", :organizer, db => db.pledges.put("new", pledge)) == (owner == "bo")
}

test "only an organizer adds to a sponsor who has been billed" {
  is_billed = each(true, false)
  var start = if is_billed { all_confirmed() } else { sample() }
  start.walkers.insert("leo", walker_of("ann"))
  role = each(Role.all)
  expect start.allows("ann", role, db => db.pledges.put("new", pledge_to("leo", "joe")))
  expect start.allows("ann", role, db => db.pledges.put("new", pledge_to("leo")))
    == (role is :organizer or not is_billed)
}

fn State.may_save(self, user_id: Str, role: Role, payment: Payment, id: Str = "first") -> Bool {
  @allows(user_id, role, db => db.payments.put(id, payment))
}

fn after_paying(payment: Payment) -> State {
  var db = all_confirmed()
  db.payments.put("first", payment)
  db
}

test "nothing is marked without a payment" {
  mark = OldMark { amount: 500, at: Moment.epoch() }
  expect not all_confirmed()
    .allows("olga", :organizer, db => db.old_marks.put(("gran", "for mia"), mark))
}

test "only a start turns a mark into a payment, which can't overpay its bill" {
  (user_id, part) = (each("", "olga"), each(500, 501))
  var marked = all_confirmed()
  marked.old_marks.put(("gran", "for mia"), OldMark { amount: 500, at: Moment.epoch() })
  is_allowed = marked.allows(user_id, :organizer, db => {
    db.old_marks.remove(("gran", "for mia"))
    db.payments.put("first", held_by("ann", part))
  })

  expect is_allowed == (user_id == "" and part == 500)
  expect not all_confirmed().may_save("", :family, held_by("ann"))
}

test "nothing is paid until all of the sponsor's walkers are confirmed" {
  expect all_confirmed().may_save("olga", :organizer, taken_by("olga"))
  expect not sample()
    .may_save("olga", :organizer, Payment { ..taken_by("olga"), sponsor_key: each("gran", "joe") })
}

test "no bill is paid more than its share, by the payments that stand" {
  (part, voided) = (each(1, 300, 301, 500, 501), each(none, some(stamp("ann"))))
  expect after_paying(Payment { ..held_by("ann"), voided })
      .may_save("ann", :family, held_by("ann", part), id: "second")
    == (part <= if voided is none { 300 } else { 500 })
}

test "a gift is from $0 to $10,000" {
  amount = each(499, 500, 1_000_500, 1_000_501)
  expect all_confirmed().may_save("ann", :family, Payment { ..held_by("ann", 500), amount })
    == (amount is 500 | 1_000_500)
}

test "a family records payments only for its own bills" {
  family = each("ann", "bo")
  expect all_confirmed().may_save(family, :marshal, held_by(family)) == (family == "ann")
}

test "a payment keeps who recorded it, and when" {
  forged = each(
    Payment { ..held_by("ann"), recorder_id: "olga" },
    Payment { ..held_by("ann"), recorder_id: none },
    Payment { ..held_by("ann"), recorded_at: Moment.epoch() + 1s },
    Payment { ..held_by("ann"), received: stamp("olga") },
    Payment { ..held_by("ann"), voided: stamp("olga") },
    Payment { ..held_by("bo"), recorder_id: "ann" },
  )
  expect not all_confirmed().may_save("ann", :family, forged)
}

test "just an organizer's payment is received at once" {
  role = each(Role.all)
  expect all_confirmed().may_save("ann", role, taken_by("ann")) == (role is :organizer)
  expect all_confirmed().may_save("ann", role, held_by("ann")) == (role is not :organizer)
}

test "a payment is never edited or deleted" {
  paid = after_paying(held_by("ann"))
  edited = each(held_by("ann", 100), held_by("bo"), Payment { ..held_by("ann"), method: :check })
  expect not paid.may_save("olga", :organizer, edited)
  expect not paid.allows("olga", :organizer, db => db.payments.remove("first"))
}

test "only an organizer receives a payment, once, and in their own name" {
  (role, receiver) = (each(Role.all), each("ann", "olga"))
  received = Payment { ..held_by("ann"), received: stamp(receiver) }
  expect after_paying(held_by("ann")).may_save("ann", role, received)
    == (role is :organizer and receiver == "ann")
  expect not after_paying(received)
    .may_save("cy", :organizer, Payment { ..received, received: each(none, some(stamp("cy"))) })
}

test "a family voids only what it holds, and an organizer voids any payment" {
  (user_id, role) = (each("ann", "bo"), each(Role.all))
  saved =
    each(held_by("ann"), Payment { ..held_by("ann"), received: stamp("olga") }, taken_by("ann"))
  expect after_paying(saved).may_save(user_id, role, Payment { ..saved, voided: stamp(user_id) })
    == (role is :organizer or saved == held_by(user_id))
  expect not after_paying(saved).may_save(user_id, role, Payment { ..saved, voided: stamp("cy") })
}

test "a void payment stays as it is" {
  void = Payment { ..held_by("ann"), voided: stamp("ann") }
  changed = each(
    held_by("ann"),
    Payment { ..void, voided: stamp("olga") },
    Payment { ..void, received: stamp("olga") },
  )
  expect not after_paying(void).may_save("olga", :organizer, changed)
}

test "while a sponsor has paid even a cent, nothing behind their shares can change" {
  voided = each(none, some(stamp("ann")))
  var paid = after_paying(Payment { ..held_by("ann", 1), voided })
  paid.walkers.insert("leo", walker_of("ann"))
  is_open = voided is not none
  expect paid.allows("olga", :organizer, db => db.pledges.put("new", pledge_to("sam", "joe")))
  expect paid.allows("olga", :organizer, db => db.pledges.put("new", pledge_to("leo"))) == is_open
  expect paid.allows("olga", :organizer, db => db.pledges.remove("for sam")) == is_open
  expect paid.allows("olga", :organizer, db => set_count(edit db, "sam", 30, false)) == is_open
}
