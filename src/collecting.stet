// Marking what a sponsor owes as collected, and undoing that.
import calls { Seen }
import server/backend { Tx, User }
import ../share/money { Cents }
import ./access
import ./account { name_of }
import ./ledger { Account, Entry, Standing }
import ./model
import ./rules
import ./state { Collection, State }

// What someone is looking at when they mark it. If any of it has changed since, they're refused.
pub data Bill { pledge_id: Text, amount: Cents, standing: Standing, collected_at: Moment? }

pub spec fn Bill.is_true_to(self, db: State) -> Bool {
  pledge = db.pledges.row(@pledge_id) else return false
  collection = db.collections.row((pledge.sponsor_key, @pledge_id))
  is_final = model.has_final_counts(db, pledge.sponsor_key)
  has_right_standing = match @standing {
    :waiting => not is_final
    :nothing_owed => is_final and @amount == 0
    :collected => is_final and @amount != 0 and collection?.amount == @amount
    :due => is_final and @amount != 0 and collection?.amount != @amount
  }

  @amount == model.owed_for(db, @pledge_id)
    and @collected_at == collection?.at
    and has_right_standing
}

pub fn bill_of(account: Account, pledge_id: Str) -> Bill {
  claim result.pledge_id == pledge_id
  claim every db: State {
    if account.is_true_to(db) { result.is_true_to(db) }
  }

  entry = account.entry(pledge_id)
  Bill {
    pledge_id,
    amount: entry.share,
    standing: account.standing(entry),
    collected_at: entry.collection?.at,
  }
}

// Who marked a bill collected, if that was kept, and whether the user may undo it.
pub data Mark { marker: Text?, may_undo: Bool }

pub fn mark_of(db: State, user: User, entry: Entry) -> Mark? {
  collection = try entry.collection
  Mark {
    marker: collection.marker_id.map(id => name_of(db, id)),
    may_undo: access.may_undo(user, collection),
  }
}

export mutation collect(user: User, edit db: State, edit tx: Tx, seen: Seen<Bill>) {
  // What's marked collected is the amount that the person was looking at.
  claim if succeeds { collected_for(db, seen.value.pledge_id) == seen.value.amount }
  claim if may_collect(old db, user, seen) { succeeds }

  id = seen.value.pledge_id
  (pledge, sponsor) = access.pledge(db, user, id)
  if not db.has_final_counts(pledge.sponsor_key) {
    fail calls.invalid("Wait until all of {sponsor.name}'s walkers have their laps confirmed.")
  }

  key = (pledge.sponsor_key, id)
  if db.collections.has(key) { fail calls.invalid("That's already marked as collected.") }

  bill = bill_of(ledger.account_of(db, pledge.sponsor_key), id)
  seen.check_unchanged(bill)
  if bill.amount == 0 {
    fail calls.invalid("{sponsor.name} owes nothing for this promise.")
  }

  db.collections.insert(key, Collection { amount: bill.amount, at: tx.now, marker_id: user.id })
}

export mutation undo(user: User, edit db: State, seen: Seen<Bill>) {
  claim if succeeds { collected_for(db, seen.value.pledge_id) is none }

  id = seen.value.pledge_id
  (pledge, _) = access.pledge(db, user, id)
  key = (pledge.sponsor_key, id)
  if db.collections.get(key) is some(collection) and not access.may_undo(user, collection) {
    fail calls.forbidden("Someone else marked this collected, so ask an organizer to undo it.")
  }

  seen.check_unchanged(bill_of(ledger.account_of(db, pledge.sponsor_key), id))
  db.collections.remove(key)
}

pub spec fn collected_for(db: State, id: Str) -> Cents? {
  pledge = try db.pledges.row(id)
  db.collections.row((pledge.sponsor_key, id))?.amount
}

// Whether the user is looking at a bill of theirs that's due, on a screen that's up to date.
pub spec fn may_collect(db: State, user: User, seen: Seen<Bill>) -> Bool {
  bill = seen.value
  pledge = db.pledges.row(bill.pledge_id) else return false
  rules.is_linked(db)
    and access.may_see(db, user, pledge.walker_id)
    and bill.is_true_to(db)
    and bill.standing is :due
    and bill.amount > 0
    and bill.collected_at is none
    and seen.check_unchanged(bill) succeeds
}

// Any change to a sponsor's promises could change a share that they've already paid.
pub fn check_none_collected(db: State, sponsor_key: Str, name: Str) {
  if db.has_paid(sponsor_key) {
    fail calls.invalid(
      "Money has been collected from {name}, so their promises are final. An organizer can undo that."
    )
  }
}
