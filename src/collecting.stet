// Recording a payment for some of a sponsor's bills.
part collecting_spec

import calls { Seen }
import server/backend { Tx, User }
import server/private_rows { Private }
import ../share/money { Cents, dollars }
import ../share/paying { Method, Note, PaidAmount, max_gift }
import ./access
import ./caps
import ./ledger { Account, Entry }
import ./model
import ./rules
import ./settled
import ./state { Part, Payment, Pledge, Slip, Sponsor, Stamp, State }
import ./stated

// Which of a sponsor's bills a payment is for. `own` is all those in the user's own account, and
// names any one of them.
pub type WhichBills = one(pledge_id: Text) | own(pledge_id: Text) | all(sponsor_key: Text)

// What someone is looking at when they record a payment: what's left on each of its bills, in the
// order that they were promised. If any of that has changed since, they're refused.
pub data Balance { bills: WhichBills, left: List<Cents> }

pub data OwnBill { walker: Text, left: Cents }

// The bills in `:own(pledge_id)`. There are none if an organizer asks about another family's.
export query own_bills(user: User, db: State, pledge_id: Text) -> List<OwnBill> {
  (pledge, _) = access.pledge(db, user, pledge_id)
  if not access.is_own(db, user, pledge.walker_id) { return [] }
  entries_in(db, user, pledge.sponsor_key, :own(pledge_id))
    .map(it => OwnBill { walker: access.walker(db, user, it.walker_id).name, left: it.left() })
}

// What someone types about a payment.
pub data Tender {
  amount: PaidAmount,
  method: Method,
  note: Note? = none,
  is_gift_meant: Bool = false,
}

// Returns the payment's id.
export mutation record(
  user: User,
  edit db: State,
  edit tx: Tx,
  seen: Seen<Balance>,
  tender: Tender,
) -> Text {
  claim if succeeds {
    db.payments.row(result) is some(saved)
      and is_as_tendered(old db, user, saved, seen.value, tender)
  }

  // Unless the person says so, none of a sponsor's money becomes a gift while they could still be
  // asked for more.
  claim if succeeds and not tender.is_gift_meant {
    db.payments.row(result) is some(saved) and (saved.gift() == 0 or pays_off(old db, saved))
  }

  claim if may_record(old db, user, seen, tender) { succeeds }

  payment = checked_payment(db, user, tx.now, seen, tender)
  id = tx.new_id()
  save(edit db, id, payment)
  id
}

fn save(edit db: State, payment_id: Str, payment: Payment) {
  proved require payment.voided is none and fits(db, payment)
  claim identical(db, State { ..old db, payments: db.payments })
  claim db.payments.differs_only_at(old db.payments, payment_id)
  claim (old db).payments.row(payment_id) is none
    and identical(db.payments.row(payment_id), some(payment))
  claim every id, _ in payment.parts { model.paid_for(db, id) <= model.owed_for(db, id) }

  // The same, as `rules.within_shares` looks at it.
  claim every account: Account {
    if account.is_true_to(db) {
      account.entries.all(it => it.paid <= it.share or not payment.parts.has(it.pledge_id))
    }
  }

  claim if model.has_final_counts(old db, payment.sponsor_key) {
    settled.respects_payments(old db, db)
  }

  spec before = db
  db.payments.insert(payment_id, payment)
  prove every id, part in payment.parts {
    model.paid_for(db, id) == model.paid_for(before, id) + part
  }

  prove every id: Text { model.owed_for(db, id) == model.owed_for(before, id) }
}

// Returns the row to save, or refuses it.
fn checked_payment(
  db: State,
  user: User,
  now: Moment,
  seen: Seen<Balance>,
  tender: Tender,
) -> Payment {
  claim if succeeds { is_as_tendered(db, user, result, seen.value, tender) }
  claim if succeeds {
    fits(db, result) and model.has_final_counts(db, result.sponsor_key)
  }

  claim if succeeds { 0 <= result.gift() <= stated.max_gift }
  claim if succeeds {
    every id, _ in result.parts {
      db.pledges.row(id) is some(pledge)
        and (user.role >= stated.organizer_rank or db.family_of(pledge.walker_id) == user.id)
    }
  }

  claim if succeeds and not tender.is_gift_meant { result.gift() == 0 or pays_off(db, result) }
  claim if may_record(db, user, seen, tender) { succeeds }

  bills = seen.value.bills
  sponsor_key = access.sponsor_of(db, user, bills)
  entries = entries_in(db, user, sponsor_key, bills)
  sponsor = billed_sponsor(db, user, sponsor_key, entries)
  left = entries.map(it => it.left())
  prove left == bills.pledge_ids(db, user, sponsor_key).map(id => model.left_on(db, id))
  check_balance(seen, left)
  check_amount(tender.amount.units, left.sum())
  if tender.amount.units > left.sum() { check_gift(db, user, sponsor_key, bills, tender) }
  parts = parts_of(tender.amount.units, entries.map(it => it.pledge_id), left)
  new_payment(user, now, sponsor_key, sponsor, tender, parts)
}

fn entries_in(db: State, user: User, sponsor_key: Str, bills: WhichBills) -> List<Entry> {
  claim result.map(it => it.pledge_id) == bills.pledge_ids(db, user, sponsor_key)
  claim every entry in result { entry.is_true_to(db) }

  entries = ledger.account_of(db, sponsor_key).entries
  proof filters_agree(db, user, bills, entries, model.pledges_from(db, sponsor_key))
  entries.filter(entry => match bills {
    :one(pledge_id) => entry.pledge_id == pledge_id
    :own(_) => access.is_own(db, user, entry.walker_id)
    :all(_) => true
  })
}

// ## Refusing a payment

// Who the sponsor is, as the first of these bills has it. They can't pay until every count is in.
fn billed_sponsor(db: State, user: User, sponsor_key: Str, entries: [Entry]) -> Sponsor {
  first = entries.first() else fail calls.not_found("That sponsor has no promises now.")
  (_, sponsor) = access.pledge(db, user, first.pledge_id)
  if not db.has_final_counts(sponsor_key) {
    fail calls.invalid("Wait until all of {sponsor.name}'s walkers have their laps confirmed.")
  }

  sponsor
}

// Something has to be left, and it has to be what the person saw.
fn check_balance(seen: Seen<Balance>, left: [Cents]) {
  claim if succeeds { seen.value.left == left and left.sum() != 0 }
  claim if seen.value.left == left
      and left.sum() > 0
      and seen.check_unchanged(seen.value) succeeds {
    succeeds
  }

  if left.sum() == 0 { fail calls.invalid("Nothing is left to pay.") }
  message = "What's left to pay has just changed. Check it, and try again."
  seen.check_unchanged(Balance { ..seen.value, left }, message: message)
}

fn check_amount(amount: Cents, left: Cents) {
  claim succeeds == (amount <= left + stated.max_gift)

  most = left + max_gift
  if amount > most {
    fail calls.invalid("Enter an amount of up to {dollars(most)}.", field: "amount")
  }
}

fn check_gift(db: State, user: User, sponsor_key: Str, bills: WhichBills, tender: Tender) {
  if not tender.is_gift_meant and leaves_out_a_bill(db, user, sponsor_key, bills) {
    fail calls.invalid(
      "Tick this if the extra is a gift. If it isn't, ask an organizer.",
      field: "is_gift_meant",
    )
  }
}

// A paid bill counts too, or a family would learn whether another has been paid.
fn leaves_out_a_bill(db: State, user: User, sponsor_key: Str, bills: WhichBills) -> Bool {
  claim result == not bills.are_all(db, user, sponsor_key)

  entries_in(db, user, sponsor_key, bills).size < ledger.pledges_from(db, sponsor_key).size
}

// ## Building its row

fn new_payment(
  user: User,
  now: Moment,
  sponsor_key: Str,
  take sponsor: Sponsor,
  tender: Tender,
  take parts: Map<Text, Part>,
) -> Payment {
  is_received = access.takes_for_school(user)
  owner = if is_received { state.organizers } else { user.id }
  Payment {
    sponsor_key,
    amount: tender.amount.units,
    method: tender.method,
    parts,
    slip: Private(owner, Slip { sponsor, note: tender.note }),
    recorder_id: user.id,
    recorded_at: now,
    received: if is_received { Stamp { user_id: user.id, at: now } } else { none },
    voided: none,
  }
}

// A bill that gets nothing has no part.
fn parts_of(amount: Cents, ids: [Text], left: [Cents]) -> Map<Text, Part> {
  proved require every j in 0..ids.size {
    every i in 0..j { ids[i] != ids[j] }
  }

  proved require ids.size == left.size and amount >= 0
  claim every id, _ in result { ids.has(id) }
  claim every i in 0..ids.size {
    (result.get(ids[i]) else 0) == model.part(amount, left, i) <= left[i]
  }

  claim result.values().sum(part => Int(part)) == min(amount, left.sum())

  var parts = Map<Text, Part>()
  divided = caps.divide(min(amount, left.sum()), left)
  for at, cents in divided {
    invariant every id, _ in parts { ids[..at].has(id) }
    invariant every i in 0..at { (parts.get(ids[i]) else 0) == divided[i] }
    invariant parts.values().sum(part => Int(part)) == divided[..at].sum()

    if Part.of(cents) is some(part) { parts[ids[at]] = part }
  }

  parts
}
