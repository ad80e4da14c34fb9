// The rules in NOTES.md, as tests of one change to the State. `State.rules` applies them all.
import server/private_rows
import ./ledger
import ./roles { is_marshal, is_organizer }
import ./state { Pledge, State }

// Whoever is making the change.
pub data Actor { id: Text, rank: Int }

fn Actor.looks_after(self, db: State, walker_id: Str) -> Bool {
  is_organizer(@rank) or db.family_of(walker_id) == @id
}

fn Actor.may_change(self, db: State, walker_id: Str) -> Bool {
  @looks_after(db, walker_id) and (is_organizer(@rank) or not db.is_confirmed(walker_id))
}

pub fn organizers_plan(before: State, after: State, actor: Actor) -> Bool {
  is_organizer(actor.rank) or after.walkathon == before.walkathon
}

pub fn organizers_set_the_code(before: State, after: State, actor: Actor) -> Bool {
  is_organizer(actor.rank) or after.school_code == before.school_code
}

pub fn own_name(before: State, after: State, actor: Actor) -> Bool {
  is_organizer(actor.rank) or after.names.all_changes(before.names, (id, _, _) => id == actor.id)
}

// A walker never moves to another account, or a marshal could give theirs away and count them.
pub fn own_walkers(before: State, after: State, actor: Actor) -> Bool {
  after.walkers.all_changes(before.walkers, (id, was, now) => match was {
    none => now?.owner == actor.id
    some(saved) => actor.may_change(before, id) and (now is none or now?.owner == saved.owner)
  })
}

pub fn marshals_count(before: State, after: State, actor: Actor) -> Bool {
  after.counts.all_changes(before.counts, (id, _, _) => {
    is_marshal(actor.rank) and before.family_of(id) is some(family) and family != actor.id
  })
}

// Marshals know a walker by name and class, so changing those would give the laps to another child.
pub fn laps_stay_with_the_child(before: State, after: State, actor: Actor) -> Bool {
  after.walkers.all_changes(before.walkers, (id, was, now) => {
    saved = was else return true
    if saved.owner != actor.id or not before.counts.has(id) { return true }
    reader = private_rows.read_as(actor.id)
    walker = saved.read(reader) else never
    now is some(stored)
      and stored.read(reader) is some(edited)
      and edited.name == walker.name
      and edited.class_name == walker.class_name
  })
}

// All that can happen to a confirmed count is that it's reopened, with the same laps.
pub fn reopened_first(before: State, after: State) -> Bool {
  after.counts.all_changes(before.counts, (id, was, now) => {
    not before.is_confirmed(id) or (now?.laps == was?.laps and now?.is_confirmed == false)
  })
}

pub fn own_pledges(before: State, after: State, actor: Actor) -> Bool {
  after.pledges.all_changes(before.pledges, (_, was, now) => {
    (was is not some(saved) or actor.may_change(before, saved.walker_id))
      and (now is not some(pledge) or actor.may_change(before, pledge.walker_id))
  })
}

// A new promise would put the sponsor's other bills back to waiting, and could change their shares.
pub fn billed_sponsors_are_closed(before: State, after: State, actor: Actor) -> Bool {
  is_organizer(actor.rank) or after.pledges.all_changes(before.pledges, (_, _, now) => {
    now is not some(pledge) or not before.is_billed(pledge.sponsor_key)
  })
}

pub fn own_collections(before: State, after: State, actor: Actor) -> Bool {
  after.collections.all_changes(before.collections, (key, _, _) => {
    before.pledges.get(key.1) is some(pledge) and actor.looks_after(before, pledge.walker_id)
  })
}

pub fn marks_are_signed(before: State, after: State, actor: Actor) -> Bool {
  after.collections.all_changes(before.collections, (_, _, now) => {
    now is not some(collection) or collection.marker_id == actor.id
  })
}

pub fn others_marks_stay(before: State, after: State, actor: Actor) -> Bool {
  is_organizer(actor.rank) or after.collections.all_changes(before.collections, (_, was, _) => {
    was?.marker_id is not some(marker_id) or marker_id == actor.id
  })
}

pub fn confirmed_first(before: State, after: State) -> Bool {
  after.collections.all_changes(before.collections, (key, _, now) => {
    now is none
      or (after.pledges.get(key.1)?.sponsor_key == key.0 and after.has_final_counts(key.0))
  })
}

// A collection is made once, for the promise's whole share.
pub fn exact_amounts(before: State, after: State) -> Bool {
  after.collections.all_changes(before.collections, (key, was, now) => {
    collection = now else return true
    entries = ledger.account_of(after, key.0).entries
    was is none and entries.any(it => it.pledge_id == key.1 and it.share == collection.amount)
  })
}

pub fn paid_pledges_stay(before: State, after: State) -> Bool {
  after.pledges.all_changes(before.pledges, (_, was, now) => {
    (was is not some(saved) or not after.has_paid(saved.sponsor_key))
      and (now is not some(pledge) or not after.has_paid(pledge.sponsor_key))
  })
}

pub fn paid_counts_stay(before: State, after: State) -> Bool {
  after.counts.all_changes(before.counts, (id, _, _) => not before.has_paying_sponsor(id))
}

pub fn walkers_exist(before: State, after: State) -> Bool {
  State { walkers, counts, pledges, .. } = after
  pledges.all_new_values(before.pledges, pledge => pledge.walker_id, id => walkers.has(id))
    and counts.all_changes(before.counts, (id, _, now) => now is none or walkers.has(id))
    and walkers.all_changes(before.walkers, (id, _, now) => {
      now is not none or (not counts.has(id) and pledges.count_by(it => it.walker, id) == 0)
    })
}

// Under any other owner, a sponsor would be hidden from the family that has to collect from them.
pub fn families_own_sponsors(before: State, after: State) -> Bool {
  after.pledges.all_changes(before.pledges, (_, _, now) => {
    now is not some(pledge) or after.family_of(pledge.walker_id) == pledge.sponsor.owner
  })
}

pub fn one_each(before: State, after: State) -> Bool {
  // At a start, `before` is empty and `after` has whatever was saved.
  if before.pledges.size() == 0 { return are_all_different(after) }
  after.pledges.all_changes(before.pledges, (id, _, now) => {
    now is not some(pledge) or is_only(after, id, pledge)
  })
}

fn are_all_different(db: State) -> Bool {
  claim result == has_no_repeats(db)

  for (id, pledge) in db.pledges.all().to_list() {
    if not is_only(db, id, pledge) { return false }
  }

  true
}

// Whether no other pledge is from the same sponsor to the same walker.
fn is_only(db: State, id: Str, pledge: Pledge) -> Bool {
  claim result == every other_id: Text {
    if other_id != id and db.pledges.row(other_id) is some(other) {
      other.walker_id != pledge.walker_id or other.sponsor_key != pledge.sponsor_key
    }
  }

  alike = db.pledges.all_with_key(it => it.pair, (pledge.walker_id, pledge.sponsor_key))
  alike.keys().all(other_id => other_id == id)
}

// ## What's true of all the rows at once

// Rules 11 and 12.
pub spec fn is_linked(db: State) -> Bool { all_have_walkers(db) and has_no_repeats(db) }

pub spec fn all_have_walkers(db: State) -> Bool {
  every id: Text {
    (db.counts.row(id) is none or db.walkers.row(id) is not none)
      and (db.pledges.row(id) is not some(pledge)
        or db.walkers.row(pledge.walker_id)?.owner == pledge.sponsor.owner)
  }
}

pub spec fn has_no_repeats(db: State) -> Bool {
  every a: Text, b: Text {
    if a != b and db.pledges.row(a) is some(one) and db.pledges.row(b) is some(other) {
      one.walker_id != other.walker_id or one.sponsor_key != other.sponsor_key
    }
  }
}

pub proof fn a_new_server_is_linked() { claim is_linked(State {}) }
