// Confirming a whole class at once.
part of laps

// Every walker in a class, in the desk's order. That includes those who are already confirmed.
pub data ClassTally { class_name: Text, tallies: List<Tally> }

// Returns how many walkers it confirmed. One who has no count was absent, and gets 0. By rule 7,
// the user's own walkers are left for another marshal.
export mutation confirm_class(user: User, edit db: State, seen: Seen<ClassTally>) -> Int {
  spec shown = seen.value

  // Rule 16: no count changes to anything but what was shown, or 0 if none was.
  claim every id: Text {
    identical(db.counts.row(id), (old db).counts.row(id)) or any tally in shown.tallies {
      tally.walker_id == id and has_count(db, id, tally.laps else 0, true)
    }
  }

  // The rest of rule 16, which needs no help from the store's undoing of a failed change.
  claim if fails { identical(db, old db) }
  claim every id: Text {
    if succeeds and is_awaiting(old db, user, shown.class_name, id) {
      is_confirmed_by(db, old db, user, id)
    } else {
      identical(db.counts.row(id), (old db).counts.row(id))
    }
  }

  // Rule 6: a paid sponsor's walkers keep their counts.
  claim every id: Text {
    if is_paid_for(old db, id) { identical(db.counts.row(id), (old db).counts.row(id)) }
  }

  claim if succeeds { is_marshal(user.role) and shown.is_true_to(old db) }
  claim if succeeds {
    result == shown.tallies.count(it => is_awaiting(old db, user, shown.class_name, it.walker_id))
  }

  current = class_tally(db, user, seen.value.class_name)
  seen.check_unchanged(current, message: "Class {current.class_name} has just changed.")
  open = current.tallies.filter(it => {
    it.stage is not :confirmed and not access.is_own(db, user, it.walker_id)
  })

  // Every check comes before the first write.
  for done, tally in open {
    invariant every i in 0..done { not is_paid_for(db, open[i].walker_id) }

    check_unpaid(db, tally)
  }

  spec before = db
  prove every id: Text {
    is_awaiting(before, user, shown.class_name, id) == any it in open { it.walker_id == id }
  }

  prove every tally in open { tally.is_true_to(before) }
  for done, tally in open {
    invariant every i in 0..done { is_confirmed_by(db, before, user, open[i].walker_id) }
    invariant every id: Text {
      identical(db.counts.row(id), before.counts.row(id))
        or (is_awaiting(before, user, shown.class_name, id)
          and is_confirmed_by(db, before, user, id))
    }

    put_count(edit db, user, tally, tally.laps else 0, is_confirmed: true)
  }

  open.size
}

fn class_tally(db: State, user: User, class_name: Str) -> ClassTally {
  claim succeeds == is_marshal(user.role)
  claim if succeeds { result.class_name == class_name and result.is_true_to(db) }

  walkers = access.roster(db, user)
  var tallies = List<Tally>()
  for id, walker in walkers {
    invariant every it in tallies {
      it.is_true_to(db) and is_in_class(db, class_name, it.walker_id)
    }

    invariant every key: Text {
      if is_in_class(db, class_name, key) {
        _rest.has(key) or any it in tallies { it.walker_id == key }
      }
    }

    if walker.class_name == class_name { tallies.push(tally_of(db, id, walker)) }
  }

  ClassTally { class_name, tallies }
}

// ## What `confirm_class` claims

spec fn is_in_class(db: State, class_name: Str, id: Str) -> Bool {
  model.walker_of(db, id)?.class_name == class_name
}

// Whether this user's confirming the class should confirm this walker.
spec fn is_awaiting(db: State, user: User, class_name: Str, id: Str) -> Bool {
  is_in_class(db, class_name, id)
    and db.counts.row(id)?.is_confirmed != true
    and db.walkers.row(id)?.owner != user.id
}

// Whether this user has confirmed the walker at the laps that they had before, or else at 0.
spec fn is_confirmed_by(db: State, before: State, user: User, id: Str) -> Bool {
  has_count(db, id, before.counts.row(id)?.laps else 0, true)
    and db.counts.row(id)?.marshal_id == user.id
}

// It has the class's walkers and no others, each with the count that's saved.
spec fn ClassTally.is_true_to(self, db: State) -> Bool {
  (every id: Text {
    is_in_class(db, @class_name, id) == any it in @tallies { it.walker_id == id }
  }) and every tally in @tallies { tally.is_true_to(db) }
}

spec fn Tally.is_true_to(self, db: State) -> Bool {
  count = db.counts.row(@walker_id)
  @laps == count?.laps
    and @revision == (count?.revision else 0)
    and (@stage is :confirmed) == (count?.is_confirmed == true)
}
