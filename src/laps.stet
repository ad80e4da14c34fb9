// The lap desk, where marshals enter counts and confirm them.
import calls { Seen }
import fields
import server/backend { User }
import ../share/walking { Laps }
import ./access
import ./account
import ./model
import ./roles { is_marshal }
import ./state { Count, Fate, State, Walker }

pub type Stage = not_counted | counting | confirmed

// A walker's count as a marshal sees it. They pass it back with a decision, which is refused if
// any of it has changed since.
pub data Tally { walker_id: Text, name: Text, laps: Laps?, stage: Stage, revision: Int }

pub data DeskRow { tally: Tally, class_name: Text, counted_by: Text, is_own: Bool }

// Every walker in a class, in the desk's order. That includes those who are already confirmed.
pub data ClassTally { class_name: Text, tallies: List<Tally> }

pub Tally is fields.Fields
pub DeskRow is fields.Fields

pub fn stage_of(count: Count?) -> Stage {
  entered = count else return :not_counted
  if entered.is_confirmed { :confirmed } else { :counting }
}

fn tally_of(db: State, walker_id: Str, walker: Walker) -> Tally {
  count = db.counts.get(walker_id)
  revision = count?.revision else 0
  Tally { walker_id, name: walker.name, laps: count?.laps, stage: stage_of(count), revision }
}

export query desk(user: User, db: State) -> List<DeskRow> {
  access.roster(db, user).map((id, walker) => DeskRow {
    tally: tally_of(db, id, walker),
    class_name: walker.class_name,
    counted_by: account.name_of(db, db.counts.get(id)?.marshal_id else ""),
    is_own: access.is_own(db, user, id),
  })
}

// Whether rules 6 and 7 let this user change the walker's count.
pub spec fn may_count(db: State, user: User, id: Str) -> Bool {
  is_marshal(user.role)
    and db.family_of(id) is some(family)
    and family != user.id
    and not db.has_paying_sponsor(id)
}

pub spec fn has_count(db: State, id: Str, laps: Int?, is_confirmed: Bool) -> Bool {
  db.counts.row(id) is some(count)
    and laps == Int(count.laps)
    and count.is_confirmed == is_confirmed
}

export mutation enter(user: User, edit db: State, seen: Seen<Tally>, laps: Laps, is_final: Bool) {
  claim if succeeds { has_count(db, seen.value.walker_id, laps, is_final) }
  claim db.counts.differs_only_at(old db.counts, seen.value.walker_id)

  tally = open_tally(db, user, seen.value.walker_id)
  check_unchanged(seen, tally)
  save(edit db, user, tally, laps, is_confirmed: is_final)
}

// The desk makes up a UUID for each tap on +1.
pub type TapId = Text where it.size <= 36

// This takes no Seen, so that marshals who are tallying at the same time don't stop each other.
// A refusal that could later be lifted is saved as the tap's fate, and isn't a failure. Otherwise a
// late copy of the request could add a lap that the desk has said wasn't counted.
export mutation add_one(user: User, edit db: State, walker_id: Text, tap_id: TapId) -> Fate {
  spec earlier = (old db).taps.row((user.id, tap_id))
  spec so_far = (old db).counts.row(walker_id)?.laps else 0
  spec adds_lap = earlier is none
    and may_count(old db, user, walker_id)
    and not (old db).is_confirmed(walker_id)
    and so_far < 300

  // However often a tap is sent, it gets the same answer, and only the first changes anything.
  claim if succeeds { db.taps.row((user.id, tap_id)) == result }
  claim if earlier is some(fate) { succeeds and result == fate and identical(db, old db) }

  // A count that's confirmed or at 300 gets such an answer too.
  claim if may_count(old db, user, walker_id)
      or (is_marshal(user.role)
        and (old db).family_of(walker_id) is some(family)
        and family != user.id
        and (old db).is_confirmed(walker_id)) {
    succeeds
  }

  claim if earlier is none { (succeeds and result is :counted) == adds_lap }
  claim if adds_lap {
    has_count(db, walker_id, so_far + 1, false)
  } else {
    identical(db.counts, old db.counts)
  }

  claim db.counts.differs_only_at(old db.counts, walker_id)

  if db.taps.get((user.id, tap_id)) is some(fate) { return fate }
  tally = tally_of(db, walker_id, access.walker_to_count(db, user, walker_id))
  fate: Fate = if tally.stage is :confirmed {
    :already_confirmed
  } else if Laps.of((tally.laps else 0) + 1) is some(laps) {
    save(edit db, user, tally, laps, is_confirmed: false)
    :counted
  } else {
    :over_the_limit
  }

  db.taps.insert((user.id, tap_id), fate)
  fate
}

export mutation confirm(user: User, edit db: State, seen: Seen<Tally>) {
  claim if succeeds { has_count(db, seen.value.walker_id, seen.value.laps, true) }
  claim db.counts.differs_only_at(old db.counts, seen.value.walker_id)

  tally = open_tally(db, user, seen.value.walker_id)
  check_unchanged(seen, tally)
  laps = tally.laps else fail calls.invalid("Enter {tally.name}'s laps first, even if that's 0.")
  save(edit db, user, tally, laps, is_confirmed: true)
}

// Returns how many walkers it confirmed. One who has no count was absent, and gets 0. By rule 7,
// the user's own walkers are left for another marshal.
export mutation confirm_class(user: User, edit db: State, seen: Seen<ClassTally>) -> Int {
  spec shown = seen.value

  // Rule 16: no count changes to anything but what was shown, or 0 if none was.
  claim every id: Text {
    identical(db.counts.row(id), (old db).counts.row(id)) or any tally in shown.tallies {
      tally.walker_id == id and has_count(db, id, tally.laps else 0, true)
    }
  }

  // The rest of rule 16, which needs no help from the store's undoing of a failed change.
  claim if fails { identical(db, old db) }
  claim every id: Text {
    if succeeds and is_awaiting(old db, user, shown.class_name, id) {
      is_confirmed_by(db, old db, user, id)
    } else {
      identical(db.counts.row(id), (old db).counts.row(id))
    }
  }

  // Rule 6: a paid sponsor's walkers keep their counts.
  claim every id: Text {
    if is_paid_for(old db, id) { identical(db.counts.row(id), (old db).counts.row(id)) }
  }

  claim if succeeds { is_marshal(user.role) and shown.is_true_to(old db) }
  claim if succeeds {
    result == shown.tallies.count(it => is_awaiting(old db, user, shown.class_name, it.walker_id))
  }

  current = class_tally(db, user, seen.value.class_name)
  seen.check_unchanged(current, message: "Class {current.class_name} has just changed.")
  open = current.tallies.filter(it => {
    it.stage is not :confirmed and not access.is_own(db, user, it.walker_id)
  })

  // Every check comes before the first write.
  for done, tally in open {
    invariant every i in 0..done { not is_paid_for(db, open[i].walker_id) }

    check_unpaid(db, tally)
  }

  spec before = db
  prove every id: Text {
    is_awaiting(before, user, shown.class_name, id) == any it in open { it.walker_id == id }
  }

  prove every tally in open { tally.is_true_to(before) }
  for done, tally in open {
    invariant every i in 0..done { is_confirmed_by(db, before, user, open[i].walker_id) }
    invariant every id: Text {
      identical(db.counts.row(id), before.counts.row(id))
        or (is_awaiting(before, user, shown.class_name, id)
          and is_confirmed_by(db, before, user, id))
    }

    put_count(edit db, user, tally, tally.laps else 0, is_confirmed: true)
  }

  open.size
}

spec fn is_in_class(db: State, class_name: Str, id: Str) -> Bool {
  model.walker_of(db, id)?.class_name == class_name
}

// Whether this user's confirming the class should confirm this walker.
spec fn is_awaiting(db: State, user: User, class_name: Str, id: Str) -> Bool {
  is_in_class(db, class_name, id)
    and db.counts.row(id)?.is_confirmed != true
    and db.walkers.row(id)?.owner != user.id
}

spec fn is_paid_for(db: State, walker_id: Str) -> Bool {
  any pledge_id: Text, payment_id: Text {
    db.pledges.row(pledge_id) is some(pledge)
      and pledge.walker_id == walker_id
      and db.payments.row(payment_id) is some(payment)
      and payment.sponsor_key == pledge.sponsor_key
      and payment.voided is none
  }
}

// Whether this user has confirmed the walker at the laps that they had before, or else at 0.
spec fn is_confirmed_by(db: State, before: State, user: User, id: Str) -> Bool {
  has_count(db, id, before.counts.row(id)?.laps else 0, true)
    and db.counts.row(id)?.marshal_id == user.id
}

// It has the class's walkers and no others, each with the count that's saved.
spec fn ClassTally.is_true_to(self, db: State) -> Bool {
  (every id: Text {
    is_in_class(db, @class_name, id) == any it in @tallies { it.walker_id == id }
  }) and every tally in @tallies { tally.is_true_to(db) }
}

spec fn Tally.is_true_to(self, db: State) -> Bool {
  count = db.counts.row(@walker_id)
  @laps == count?.laps
    and @revision == (count?.revision else 0)
    and (@stage is :confirmed) == (count?.is_confirmed == true)
}

fn class_tally(db: State, user: User, class_name: Str) -> ClassTally {
  claim succeeds == is_marshal(user.role)
  claim if succeeds { result.class_name == class_name and result.is_true_to(db) }

  walkers = access.roster(db, user)
  var tallies = List<Tally>()
  for id, walker in walkers {
    invariant every it in tallies {
      it.is_true_to(db) and is_in_class(db, class_name, it.walker_id)
    }

    invariant every key: Text {
      if is_in_class(db, class_name, key) {
        _rest.has(key) or any it in tallies { it.walker_id == key }
      }
    }

    if walker.class_name == class_name { tallies.push(tally_of(db, id, walker)) }
  }

  ClassTally { class_name, tallies }
}

export mutation reopen(user: User, edit db: State, seen: Seen<Tally>) {
  claim if succeeds and seen.value.stage is :confirmed {
    has_count(db, seen.value.walker_id, seen.value.laps, false)
  }

  claim db.counts.differs_only_at(old db.counts, seen.value.walker_id)

  id = seen.value.walker_id
  tally = tally_of(db, id, access.walker_to_count(db, user, id))
  check_unchanged(seen, tally)
  (:confirmed, some(laps)) = (tally.stage, tally.laps) else return
  save(edit db, user, tally, laps, is_confirmed: false)
}

// A count that this marshal may still change.
fn open_tally(db: State, user: User, walker_id: Str) -> Tally {
  walker = access.walker_to_count(db, user, walker_id)
  if db.is_confirmed(walker_id) {
    fail calls.invalid("{walker.name}'s laps are already confirmed. Reopen them to make a change.")
  }

  tally_of(db, walker_id, walker)
}

fn check_unchanged(seen: Seen<Tally>, tally: Tally) {
  message = "{tally.name}'s count has just changed. Check it, and try again."
  seen.check_unchanged(tally, message: message)
}

fn save(edit db: State, user: User, tally: Tally, laps: Laps, is_confirmed: Bool) {
  check_unpaid(db, tally)
  put_count(edit db, user, tally, laps, is_confirmed: is_confirmed)
}

fn check_unpaid(db: State, tally: Tally) {
  claim fails == is_paid_for(db, tally.walker_id)

  if db.has_paying_sponsor(tally.walker_id) {
    fail calls.invalid(
      "A sponsor of {tally.name}'s has already paid. Ask an organizer to void their payments first."
    )
  }
}

fn put_count(edit db: State, user: User, tally: Tally, laps: Laps, is_confirmed: Bool) {
  count = Count { laps, is_confirmed, marshal_id: user.id, revision: tally.revision + 1 }
  db.counts.put(tally.walker_id, count)
}
