// The rules in NOTES.md, as tests of one change to the State. `State.rules` applies them all.
import server/private_rows
import ./ledger
import ./roles { is_marshal, is_organizer }
import ./state { Payment, Pledge, Stamp, State }
import ./stated

// Whoever is making the change, and when.
pub data Actor { id: Text, rank: Int, now: Moment }

fn Actor.stamp(self) -> Stamp { Stamp { user_id: @id, at: @now } }

fn Actor.looks_after(self, db: State, walker_id: Str) -> Bool {
  is_organizer(@rank) or db.family_of(walker_id) == @id
}

fn Actor.may_change(self, db: State, walker_id: Str) -> Bool {
  @looks_after(db, walker_id) and (is_organizer(@rank) or not db.is_confirmed(walker_id))
}

pub fn organizers_plan(before: State, after: State, actor: Actor) -> Bool {
  is_organizer(actor.rank) or after.walkathon == before.walkathon
}

pub fn organizers_set_the_code(before: State, after: State, actor: Actor) -> Bool {
  is_organizer(actor.rank) or after.school_code == before.school_code
}

pub fn own_name(before: State, after: State, actor: Actor) -> Bool {
  is_organizer(actor.rank) or after.names.all_changes(before.names, (id, _, _) => id == actor.id)
}

// A walker never moves to another account, or a marshal could give theirs away and count them.
pub fn own_walkers(before: State, after: State, actor: Actor) -> Bool {
  after.walkers.all_changes(before.walkers, (id, was, now) => match was {
    none => now?.owner == actor.id
    some(saved) => actor.may_change(before, id) and (now is none or now?.owner == saved.owner)
  })
}

pub fn marshals_count(before: State, after: State, actor: Actor) -> Bool {
  after.counts.all_changes(before.counts, (id, _, _) => {
    is_marshal(actor.rank) and before.family_of(id) is some(family) and family != actor.id
  })
}

// A tap that was forgotten could be counted again.
pub fn taps_stay(before: State, after: State, actor: Actor) -> Bool {
  after.taps.all_changes(before.taps, (key, was, _) => {
    was is none and key.0 == actor.id and is_marshal(actor.rank)
  })
}

// Marshals know a walker by name and class, so changing those would give the laps to another child.
pub fn laps_stay_with_the_child(before: State, after: State, actor: Actor) -> Bool {
  after.walkers.all_changes(before.walkers, (id, was, now) => {
    saved = was else return true
    if saved.owner != actor.id or not before.counts.has(id) { return true }
    reader = private_rows.read_as(actor.id)
    walker = saved.read(reader) else never
    now is some(stored)
      and stored.read(reader) is some(edited)
      and edited.name == walker.name
      and edited.class_name == walker.class_name
  })
}

// All that can happen to a confirmed count is that it's reopened, with the same laps.
pub fn reopened_first(before: State, after: State) -> Bool {
  after.counts.all_changes(before.counts, (id, was, now) => {
    not before.is_confirmed(id) or (now?.laps == was?.laps and now?.is_confirmed == false)
  })
}

pub fn own_pledges(before: State, after: State, actor: Actor) -> Bool {
  after.pledges.all_changes(before.pledges, (_, was, now) => {
    (was is not some(saved) or actor.may_change(before, saved.walker_id))
      and (now is not some(pledge) or actor.may_change(before, pledge.walker_id))
  })
}

// A new promise would put the sponsor's other bills back to waiting, and could change their shares.
pub fn billed_sponsors_are_closed(before: State, after: State, actor: Actor) -> Bool {
  is_organizer(actor.rank) or after.pledges.all_changes(before.pledges, (_, _, now) => {
    now is not some(pledge) or not before.is_billed(pledge.sponsor_key)
  })
}

// No mark is left by the time that requests are served, so none of those can pass for this.
pub fn is_converting_marks(before: State, after: State, actor: Actor) -> Bool {
  actor.id == "" and after.old_marks.size() < before.old_marks.size()
}

pub fn no_more_marks(before: State, after: State) -> Bool {
  after.old_marks.all_changes(before.old_marks, (_, _, _) => false)
}

fn all_new_payments(before: State, after: State, rule: fn(Payment) -> Bool) -> Bool {
  after.payments.all_changes(before.payments, (_, was, now) => {
    was is not none or now is not some(payment) or rule(payment)
  })
}

pub fn own_bills(before: State, after: State, actor: Actor) -> Bool {
  all_new_payments(before, after, payment => payment.parts.all((id, _) => {
    after.pledges.get(id) is some(pledge)
      and pledge.sponsor_key == payment.sponsor_key
      and actor.looks_after(before, pledge.walker_id)
  }))
}

// An organizer's payment is received at once, and any other is with whoever recorded it.
pub fn payments_are_signed(before: State, after: State, actor: Actor) -> Bool {
  all_new_payments(before, after, payment => {
    is_in_right_hands = if is_organizer(actor.rank) {
      payment.slip.owner == state.organizers and payment.received == actor.stamp()
    } else {
      payment.slip.owner == actor.id and payment.received is none
    }

    is_in_right_hands
      and payment.recorder_id == actor.id
      and payment.recorded_at == actor.now
      and payment.voided is none
  })
}

// All that can happen to a payment is that it's received or voided.
pub fn payments_stay(before: State, after: State) -> Bool {
  after.payments.all_changes(before.payments, (_, was, now) => {
    saved = was else return true
    now is some(payment)
      and payment == Payment { ..saved, received: payment.received, voided: payment.voided }
  })
}

pub fn organizers_receive(before: State, after: State, actor: Actor) -> Bool {
  after.payments.all_changes(before.payments, (_, was, now) => {
    (some(saved), some(payment)) = (was, now) else return true
    if payment.received == saved.received { return true }
    is_organizer(actor.rank) and saved.custody() is :held and payment.received == actor.stamp()
  })
}

pub fn holders_void(before: State, after: State, actor: Actor) -> Bool {
  after.payments.all_changes(before.payments, (_, was, now) => {
    (some(saved), some(payment)) = (was, now) else return true
    if payment.voided == saved.voided { return true }
    is_holder = saved.slip.owner == actor.id and saved.received is none
    (is_organizer(actor.rank) or is_holder)
      and saved.voided is none
      and payment.voided == actor.stamp()
  })
}

pub fn confirmed_first(before: State, after: State) -> Bool {
  all_new_payments(before, after, payment => after.has_final_counts(payment.sponsor_key))
}

pub fn within_shares(before: State, after: State) -> Bool {
  all_new_payments(before, after, payment => {
    ledger.account_of(after, payment.sponsor_key).entries.all(entry => {
      entry.paid <= entry.share or not payment.parts.has(entry.pledge_id)
    })
  })
}

pub fn gifts_in_range(before: State, after: State) -> Bool {
  all_new_payments(before, after, payment => 0 <= payment.gift() <= stated.max_gift)
}

pub fn paid_pledges_stay(before: State, after: State) -> Bool {
  after.pledges.all_changes(before.pledges, (_, was, now) => {
    (was is not some(saved) or not after.has_paid(saved.sponsor_key))
      and (now is not some(pledge) or not after.has_paid(pledge.sponsor_key))
  })
}

pub fn paid_counts_stay(before: State, after: State) -> Bool {
  after.counts.all_changes(before.counts, (id, _, _) => not before.has_paying_sponsor(id))
}

pub fn walkers_exist(before: State, after: State) -> Bool {
  State { walkers, counts, pledges, .. } = after
  pledges.all_new_values(before.pledges, pledge => pledge.walker_id, id => walkers.has(id))
    and counts.all_changes(before.counts, (id, _, now) => now is none or walkers.has(id))
    and walkers.all_changes(before.walkers, (id, _, now) => {
      now is not none or (not counts.has(id) and pledges.count_by(it => it.walker, id) == 0)
    })
}

// Under any other owner, a sponsor would be hidden from the family that has to collect from them.
pub fn families_own_sponsors(before: State, after: State) -> Bool {
  after.pledges.all_changes(before.pledges, (_, _, now) => {
    now is not some(pledge) or after.family_of(pledge.walker_id) == pledge.sponsor.owner
  })
}

pub fn one_each(before: State, after: State) -> Bool {
  // At a start, `before` is empty and `after` has whatever was saved.
  if before.pledges.size() == 0 { return are_all_different(after) }
  after.pledges.all_changes(before.pledges, (id, _, now) => {
    now is not some(pledge) or is_only(after, id, pledge)
  })
}

fn are_all_different(db: State) -> Bool {
  claim result == has_no_repeats(db)

  for (id, pledge) in db.pledges.all().to_list() {
    if not is_only(db, id, pledge) { return false }
  }

  true
}

// Whether no other pledge is from the same sponsor to the same walker.
fn is_only(db: State, id: Str, pledge: Pledge) -> Bool {
  claim result == every other_id: Text {
    if other_id != id and db.pledges.row(other_id) is some(other) {
      other.walker_id != pledge.walker_id or other.sponsor_key != pledge.sponsor_key
    }
  }

  alike = db.pledges.all_with_key(it => it.pair, (pledge.walker_id, pledge.sponsor_key))
  alike.keys().all(other_id => other_id == id)
}

// ## What's true of all the rows at once

// Rules 11 and 12.
pub spec fn is_linked(db: State) -> Bool { all_have_walkers(db) and has_no_repeats(db) }

pub spec fn all_have_walkers(db: State) -> Bool {
  every id: Text {
    (db.counts.row(id) is none or db.walkers.row(id) is not none)
      and (db.pledges.row(id) is not some(pledge)
        or db.walkers.row(pledge.walker_id)?.owner == pledge.sponsor.owner)
  }
}

pub spec fn has_no_repeats(db: State) -> Bool {
  every a: Text, b: Text {
    if a != b and db.pledges.row(a) is some(one) and db.pledges.row(b) is some(other) {
      one.walker_id != other.walker_id or one.sponsor_key != other.sponsor_key
    }
  }
}

pub proof fn a_new_server_is_linked() { claim is_linked(State {}) }
