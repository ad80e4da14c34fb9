// The lap desk, where marshals enter, confirm and reopen counts. Taps on +1 and confirming a class
// are parts of this module, and not modules of their own, so that their addresses stay in laps/.
part laps_class, laps_taps

import calls { Seen }
import fields
import server/backend { User }
import ../share/walking { Laps }
import ./access
import ./account
import ./model
import ./roles { is_marshal }
import ./state { Count, Fate, State, Walker }
import ./stated

pub type Stage = not_counted | counting | confirmed

// A walker's count as a marshal sees it. They pass it back with a decision, which is refused if
// any of it has changed since.
pub data Tally { walker_id: Text, name: Text, laps: Laps?, stage: Stage, revision: Int }

pub data DeskRow { tally: Tally, class_name: Text, counted_by: Text, is_own: Bool }

pub Tally is fields.Fields
pub DeskRow is fields.Fields

pub fn stage_of(count: Count?) -> Stage {
  entered = count else return :not_counted
  if entered.is_confirmed { :confirmed } else { :counting }
}

fn tally_of(db: State, walker_id: Str, walker: Walker) -> Tally {
  count = db.counts.get(walker_id)
  revision = count?.revision else 0
  Tally { walker_id, name: walker.name, laps: count?.laps, stage: stage_of(count), revision }
}

export query desk(user: User, db: State) -> List<DeskRow> {
  access.roster(db, user).map((id, walker) => DeskRow {
    tally: tally_of(db, id, walker),
    class_name: walker.class_name,
    counted_by: account.name_of(db, db.counts.get(id)?.marshal_id else ""),
    is_own: access.is_own(db, user, id),
  })
}

export mutation enter(user: User, edit db: State, seen: Seen<Tally>, laps: Laps, is_final: Bool) {
  claim if succeeds { has_count(db, seen.value.walker_id, laps, is_final) }
  claim db.counts.differs_only_at(old db.counts, seen.value.walker_id)

  tally = open_tally(db, user, seen.value.walker_id)
  check_unchanged(seen, tally)
  save(edit db, user, tally, laps, is_confirmed: is_final)
}

export mutation confirm(user: User, edit db: State, seen: Seen<Tally>) {
  claim if succeeds { has_count(db, seen.value.walker_id, seen.value.laps, true) }
  claim db.counts.differs_only_at(old db.counts, seen.value.walker_id)

  tally = open_tally(db, user, seen.value.walker_id)
  check_unchanged(seen, tally)
  laps = tally.laps else fail calls.invalid("Enter {tally.name}'s laps first, even if that's 0.")
  save(edit db, user, tally, laps, is_confirmed: true)
}

export mutation reopen(user: User, edit db: State, seen: Seen<Tally>) {
  claim if succeeds and seen.value.stage is :confirmed {
    has_count(db, seen.value.walker_id, seen.value.laps, false)
  }

  claim db.counts.differs_only_at(old db.counts, seen.value.walker_id)

  id = seen.value.walker_id
  tally = tally_of(db, id, access.walker_to_count(db, user, id))
  check_unchanged(seen, tally)
  (:confirmed, some(laps)) = (tally.stage, tally.laps) else return
  save(edit db, user, tally, laps, is_confirmed: false)
}

// A count that this marshal may still change.
fn open_tally(db: State, user: User, walker_id: Str) -> Tally {
  walker = access.walker_to_count(db, user, walker_id)
  if db.is_confirmed(walker_id) {
    fail calls.invalid("{walker.name}'s laps are already confirmed. Reopen them to make a change.")
  }

  tally_of(db, walker_id, walker)
}

fn check_unchanged(seen: Seen<Tally>, tally: Tally) {
  message = "{tally.name}'s count has just changed. Check it, and try again."
  seen.check_unchanged(tally, message: message)
}

fn save(edit db: State, user: User, tally: Tally, laps: Laps, is_confirmed: Bool) {
  check_unpaid(db, tally)
  put_count(edit db, user, tally, laps, is_confirmed: is_confirmed)
}

fn check_unpaid(db: State, tally: Tally) {
  claim fails == is_paid_for(db, tally.walker_id)

  if db.has_paying_sponsor(tally.walker_id) {
    fail calls.invalid(
      "A sponsor of {tally.name}'s has already paid. Ask an organizer to void their payments first."
    )
  }
}

fn put_count(edit db: State, user: User, tally: Tally, laps: Laps, is_confirmed: Bool) {
  count = Count { laps, is_confirmed, marshal_id: user.id, revision: tally.revision + 1 }
  db.counts.put(tally.walker_id, count)
}

// ## What the claims of this module and its parts share

pub spec fn has_count(db: State, id: Str, laps: Int?, is_confirmed: Bool) -> Bool {
  db.counts.row(id) is some(count)
    and laps == Int(count.laps)
    and count.is_confirmed == is_confirmed
}

spec fn is_paid_for(db: State, walker_id: Str) -> Bool {
  any pledge_id: Text, payment_id: Text {
    db.pledges.row(pledge_id) is some(pledge)
      and pledge.walker_id == walker_id
      and db.payments.row(payment_id) is some(payment)
      and payment.sponsor_key == pledge.sponsor_key
      and payment.voided is none
  }
}
