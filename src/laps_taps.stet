// Counting a tap on +1, once, however often the desk sends it.
part of laps

// The desk makes up a UUID for each tap on +1.
pub type TapId = Text where it.size <= 36

// This takes no Seen, so that marshals who are tallying at the same time don't stop each other.
// A refusal that could later be lifted is saved as the tap's fate, and isn't a failure. Otherwise a
// late copy of the request could add a lap that the desk has said wasn't counted.
export mutation add_one(user: User, edit db: State, walker_id: Text, tap_id: TapId) -> Fate {
  spec earlier = (old db).taps.row((user.id, tap_id))
  spec so_far = (old db).counts.row(walker_id)?.laps else 0
  spec adds_lap = earlier is none
    and may_count(old db, user, walker_id)
    and not (old db).is_confirmed(walker_id)
    and so_far < stated.max_laps
  spec is_too_late = is_marshal_of(old db, user, walker_id) and (old db).is_confirmed(walker_id)

  // However often a tap is sent, it gets the same answer, and only the first changes anything.
  claim if succeeds { db.taps.row((user.id, tap_id)) == result }
  claim if earlier is some(fate) { succeeds and result == fate and identical(db, old db) }

  // A count that's confirmed or at the limit gets such an answer too.
  claim if may_count(old db, user, walker_id) or is_too_late { succeeds }

  claim if earlier is none { (succeeds and result is :counted) == adds_lap }
  claim if adds_lap {
    has_count(db, walker_id, so_far + 1, false)
  } else {
    identical(db.counts, old db.counts)
  }

  claim db.counts.differs_only_at(old db.counts, walker_id)

  if db.taps.get((user.id, tap_id)) is some(fate) { return fate }
  tally = tally_of(db, walker_id, access.walker_to_count(db, user, walker_id))
  fate: Fate = if tally.stage is :confirmed {
    :already_confirmed
  } else if Laps.of((tally.laps else 0) + 1) is some(laps) {
    save(edit db, user, tally, laps, is_confirmed: false)
    :counted
  } else {
    :over_the_limit
  }

  db.taps.insert((user.id, tap_id), fate)
  fate
}

// ## What `add_one` claims

// Whether rule 7 lets this user count the walker, who has to be in another account.
spec fn is_marshal_of(db: State, user: User, id: Str) -> Bool {
  is_marshal(user.role) and db.family_of(id) is some(family) and family != user.id
}

// Whether rule 6 does too.
pub spec fn may_count(db: State, user: User, id: Str) -> Bool {
  is_marshal_of(db, user, id) and not db.has_paying_sponsor(id)
}
