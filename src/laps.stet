// The lap desk, where marshals enter counts and confirm them.
import calls { Seen }
import fields
import server/backend { User }
import ../share/walking { Laps, max_laps }
import ./access
import ./account
import ./roles { is_marshal }
import ./state { Count, State, Walker }

pub type Stage = not_counted | counting | confirmed

// A walker's count as a marshal sees it. They pass it back with a decision, which is refused if
// any of it has changed since.
pub data Tally { walker_id: Text, name: Text, laps: Laps?, stage: Stage, revision: Int }

pub data DeskRow { tally: Tally, class_name: Text, counted_by: Text, is_own: Bool }

// Every walker in a class, in the desk's order. That includes those who are already confirmed.
pub data ClassTally { class_name: Text, tallies: List<Tally> }

pub Tally is fields.Fields
pub DeskRow is fields.Fields

pub fn stage_of(count: Count?) -> Stage {
  entered = count else return :not_counted
  if entered.is_confirmed { :confirmed } else { :counting }
}

fn tally_of(db: State, walker_id: Str, walker: Walker) -> Tally {
  count = db.counts.get(walker_id)
  revision = count?.revision else 0
  Tally { walker_id, name: walker.name, laps: count?.laps, stage: stage_of(count), revision }
}

export query desk(user: User, db: State) -> List<DeskRow> {
  access.roster(db, user).map((id, walker) => DeskRow {
    tally: tally_of(db, id, walker),
    class_name: walker.class_name,
    counted_by: account.name_of(db, db.counts.get(id)?.marshal_id else ""),
    is_own: access.is_own(db, user, id),
  })
}

// Whether rules 6 and 7 let this user change the walker's count.
pub spec fn may_count(db: State, user: User, id: Str) -> Bool {
  is_marshal(user.role)
    and db.family_of(id) is some(family)
    and family != user.id
    and not db.has_paying_sponsor(id)
}

pub spec fn has_count(db: State, id: Str, laps: Int?, is_confirmed: Bool) -> Bool {
  db.counts.row(id) is some(count)
    and laps == Int(count.laps)
    and count.is_confirmed == is_confirmed
}

export mutation enter(user: User, edit db: State, seen: Seen<Tally>, laps: Laps, is_final: Bool) {
  claim if succeeds { has_count(db, seen.value.walker_id, laps, is_final) }
  claim db.counts.differs_only_at(old db.counts, seen.value.walker_id)

  tally = open_tally(db, user, seen.value.walker_id)
  check_unchanged(seen, tally)
  save(edit db, user, tally, laps, is_confirmed: is_final)
}

// This takes no Seen, so that marshals who are tallying at the same time don't stop each other.
export mutation add_one(user: User, edit db: State, walker_id: Text) {
  spec so_far = (old db).counts.row(walker_id)?.laps else 0
  claim succeeds
    == (may_count(old db, user, walker_id)
      and not (old db).is_confirmed(walker_id)
      and so_far < 300)
  claim if succeeds { has_count(db, walker_id, so_far + 1, false) }
  claim db.counts.differs_only_at(old db.counts, walker_id)

  tally = open_tally(db, user, walker_id)
  laps = Laps.of((tally.laps else 0) + 1)
    else fail calls.invalid("A count can't go over {max_laps} laps.")
  save(edit db, user, tally, laps, is_confirmed: false)
}

export mutation confirm(user: User, edit db: State, seen: Seen<Tally>) {
  claim if succeeds { has_count(db, seen.value.walker_id, seen.value.laps, true) }
  claim db.counts.differs_only_at(old db.counts, seen.value.walker_id)

  tally = open_tally(db, user, seen.value.walker_id)
  check_unchanged(seen, tally)
  laps = tally.laps else fail calls.invalid("Enter {tally.name}'s laps first, even if that's 0.")
  save(edit db, user, tally, laps, is_confirmed: true)
}

// Returns how many walkers it confirmed. One who has no count was absent, and gets 0. By rule 7,
// the user's own walkers are left for another marshal.
export mutation confirm_class(user: User, edit db: State, seen: Seen<ClassTally>) -> Int {
  current = class_tally(db, user, seen.value.class_name)
  seen.check_unchanged(current, message: "Class {current.class_name} has just changed.")
  open = current.tallies.filter(it => {
    it.stage is not :confirmed and not access.is_own(db, user, it.walker_id)
  })

  for tally in open {
    save(edit db, user, tally, tally.laps else 0, is_confirmed: true)
  }

  open.size
}

fn class_tally(db: State, user: User, class_name: Str) -> ClassTally {
  var tallies = List<Tally>()
  for id, walker in access.roster(db, user) {
    if walker.class_name == class_name { tallies.push(tally_of(db, id, walker)) }
  }

  ClassTally { class_name, tallies }
}

export mutation reopen(user: User, edit db: State, seen: Seen<Tally>) {
  claim if succeeds and seen.value.stage is :confirmed {
    has_count(db, seen.value.walker_id, seen.value.laps, false)
  }

  claim db.counts.differs_only_at(old db.counts, seen.value.walker_id)

  id = seen.value.walker_id
  tally = tally_of(db, id, access.walker_to_count(db, user, id))
  check_unchanged(seen, tally)
  (:confirmed, some(laps)) = (tally.stage, tally.laps) else return
  save(edit db, user, tally, laps, is_confirmed: false)
}

// A count that this marshal may still change.
fn open_tally(db: State, user: User, walker_id: Str) -> Tally {
  walker = access.walker_to_count(db, user, walker_id)
  if db.is_confirmed(walker_id) {
    fail calls.invalid("{walker.name}'s laps are already confirmed. Reopen them to make a change.")
  }

  tally_of(db, walker_id, walker)
}

fn check_unchanged(seen: Seen<Tally>, tally: Tally) {
  message = "{tally.name}'s count has just changed. Check it, and try again."
  seen.check_unchanged(tally, message: message)
}

fn save(edit db: State, user: User, tally: Tally, laps: Laps, is_confirmed: Bool) {
  if db.has_paying_sponsor(tally.walker_id) {
    fail calls.invalid(
      "A sponsor of {tally.name}'s has already paid. Ask an organizer to void their payments first."
    )
  }

  count = Count { laps, is_confirmed, marshal_id: user.id, revision: tally.revision + 1 }
  db.counts.put(tally.walker_id, count)
}
