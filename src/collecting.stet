// Marking what a sponsor owes as collected.
import calls { Seen }
import server/backend { Tx, User }
import server/private_rows { Private }
import ../share/money { Cents }
import ./access
import ./ledger { Account, Standing }
import ./model
import ./rules
import ./state { Part, Payment, Slip, Stamp, State }

// What someone is looking at when they mark it. If any of it has changed since, they're refused.
pub data Bill { pledge_id: Text, amount: Cents, paid: Cents, left: Cents, standing: Standing }

pub spec fn Bill.is_true_to(self, db: State) -> Bool {
  pledge = db.pledges.row(@pledge_id) else return false
  is_final = model.has_final_counts(db, pledge.sponsor_key)
  has_right_standing = match @standing {
    :waiting => not is_final
    :nothing_owed => is_final and @amount == 0
    :collected => is_final and @amount != 0 and @left == 0
    :due => is_final and @amount != 0 and @left != 0
  }

  @amount == model.owed_for(db, @pledge_id)
    and @paid == model.paid_for(db, @pledge_id)
    and @left == @amount - @paid
    and has_right_standing
}

pub fn bill_of(account: Account, pledge_id: Str) -> Bill {
  claim result.pledge_id == pledge_id
  claim every db: State {
    if account.is_true_to(db) { result.is_true_to(db) }
  }

  entry = account.entry(pledge_id)
  Bill {
    pledge_id,
    amount: entry.share,
    paid: entry.paid,
    left: entry.left(),
    standing: account.standing(entry),
  }
}

export mutation collect(user: User, edit db: State, edit tx: Tx, seen: Seen<Bill>) {
  // What's marked collected is the amount that the person was looking at.
  claim if succeeds {
    model.paid_for(db, seen.value.pledge_id) == seen.value.amount
  }

  claim if may_collect(old db, user, seen) { succeeds }

  id = seen.value.pledge_id
  (pledge, sponsor) = access.pledge(db, user, id)
  if not db.has_final_counts(pledge.sponsor_key) {
    fail calls.invalid("Wait until all of {sponsor.name}'s walkers have their laps confirmed.")
  }

  bill = bill_of(ledger.account_of(db, pledge.sponsor_key), id)
  if bill.paid > 0 { fail calls.invalid("That's already marked as collected.") }
  seen.check_unchanged(bill)
  part =
    Part.of(bill.amount) else fail calls.invalid("{sponsor.name} owes nothing for this promise.")

  is_received = access.takes_for_school(user)
  db.payments.insert(tx.new_id(), Payment {
    sponsor_key: pledge.sponsor_key,
    amount: bill.amount,
    method: :other,
    parts: Map.of([copy id], it => (copy it, part)),
    slip: Private(if is_received { state.organizers } else { user.id }, Slip {
      sponsor,
      note: none,
    }),
    recorder_id: user.id,
    recorded_at: tx.now,
    received: if is_received { Stamp { user_id: user.id, at: tx.now } } else { none },
    voided: none,
  })
}

// Whether the user is looking at a bill of theirs that's due, on a screen that's up to date.
pub spec fn may_collect(db: State, user: User, seen: Seen<Bill>) -> Bool {
  bill = seen.value
  pledge = db.pledges.row(bill.pledge_id) else return false
  rules.is_linked(db)
    and access.may_see(db, user, pledge.walker_id)
    and bill.is_true_to(db)
    and bill.standing is :due
    and bill.amount > 0
    and bill.paid == 0
    and seen.check_unchanged(bill) succeeds
}

// Any change to a sponsor's promises could change a share that they've already paid.
pub fn check_none_collected(db: State, sponsor_key: Str, name: Str) {
  if db.has_paid(sponsor_key) {
    fail calls.invalid(
      "Money has been collected from {name}, so their promises are final. An organizer can void their payments."
    )
  }
}
