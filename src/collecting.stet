// Bills, and recording a payment for them.
import calls { Seen }
import server/backend { Tx, User }
import server/private_rows { Private }
import ../share/money { Cents, dollars }
import ../share/paying { Method, Note, PaidAmount, max_gift }
import ./access
import ./caps
import ./ledger { Account, Entry, Standing }
import ./model
import ./state { Part, Payment, Slip, Stamp, State }

pub data Bill { pledge_id: Text, amount: Cents, paid: Cents, left: Cents, standing: Standing }

pub spec fn Bill.is_true_to(self, db: State) -> Bool {
  pledge = db.pledges.row(@pledge_id) else return false
  is_final = model.has_final_counts(db, pledge.sponsor_key)
  has_right_standing = match @standing {
    :waiting => not is_final
    :nothing_owed => is_final and @amount == 0
    :collected => is_final and @amount != 0 and @left == 0
    :part_paid => is_final and @paid != 0 and @left != 0
    :due => is_final and @amount != 0 and @paid == 0
  }

  @amount == model.owed_for(db, @pledge_id)
    and @paid == model.paid_for(db, @pledge_id)
    and @left == @amount - @paid
    and has_right_standing
}

pub fn bill_of(account: Account, pledge_id: Str) -> Bill {
  claim result.pledge_id == pledge_id
  claim every db: State {
    if account.is_true_to(db) { result.is_true_to(db) }
  }

  entry = account.entry(pledge_id)
  Bill {
    pledge_id,
    amount: entry.share,
    paid: entry.paid,
    left: entry.left(),
    standing: account.standing(entry),
  }
}

// Which of a sponsor's bills a payment is for. `own` is all those in the user's own account, and
// names any one of them.
pub type Bills = one(pledge_id: Text) | own(pledge_id: Text) | all(sponsor_key: Text)

// What someone is looking at when they record a payment: what's left on each of its bills, in the
// order that they were promised. If any of that has changed since, they're refused.
pub data Balance { bills: Bills, left: List<Cents> }

pub data OwnBill { walker: Text, left: Cents }

// The bills in `:own(pledge_id)`. There are none if an organizer asks about another family's.
export query own_bills(user: User, db: State, pledge_id: Text) -> List<OwnBill> {
  (pledge, _) = access.pledge(db, user, pledge_id)
  if not access.is_own(db, user, pledge.walker_id) { return [] }
  entries_in(db, user, pledge.sponsor_key, :own(pledge_id))
    .map(it => OwnBill { walker: access.walker(db, user, it.walker_id).name, left: it.left() })
}

// What someone types about a payment.
pub data Tender { amount: PaidAmount, method: Method, note: Note? = none }

// Returns the payment's id.
export mutation record(
  user: User,
  edit db: State,
  edit tx: Tx,
  seen: Seen<Balance>,
  tender: Tender,
) -> Text {
  bills = seen.value.bills
  sponsor_key = access.sponsor_of(db, user, bills)
  entries = entries_in(db, user, sponsor_key, bills)
  first = entries.first() else fail calls.not_found("That sponsor has no promises now.")
  (_, sponsor) = access.pledge(db, user, first.pledge_id)
  if not db.has_final_counts(sponsor_key) {
    fail calls.invalid("Wait until all of {sponsor.name}'s walkers have their laps confirmed.")
  }

  check_amount(seen, entries.map(it => it.left()), tender.amount.units)
  is_received = access.takes_for_school(user)
  owner = if is_received { state.organizers } else { user.id }
  id = tx.new_id()
  db.payments.insert(id, Payment {
    sponsor_key,
    amount: tender.amount.units,
    method: tender.method,
    parts: parts_of(tender.amount.units, entries),
    slip: Private(owner, Slip { sponsor, note: tender.note }),
    recorder_id: user.id,
    recorded_at: tx.now,
    received: if is_received { Stamp { user_id: user.id, at: tx.now } } else { none },
    voided: none,
  })

  id
}

fn entries_in(db: State, user: User, sponsor_key: Str, bills: Bills) -> List<Entry> {
  ledger.account_of(db, sponsor_key).entries.filter(entry => match bills {
    :one(pledge_id) => entry.pledge_id == pledge_id
    :own(_) => access.is_own(db, user, entry.walker_id)
    :all(_) => true
  })
}

fn check_amount(seen: Seen<Balance>, left: [Cents], amount: Cents) {
  if left.sum() == 0 { fail calls.invalid("Nothing is left to pay.") }
  message = "What's left to pay has just changed. Check it, and try again."
  seen.check_unchanged(Balance { ..seen.value, left }, message: message)
  most = left.sum() + max_gift
  if amount > most {
    fail calls.invalid("Enter an amount of up to {dollars(most)}.", field: "amount")
  }
}

// A bill that gets nothing has no part.
fn parts_of(amount: Cents, entries: [Entry]) -> Map<Text, Part> {
  left = entries.map(it => Size(it.left()))
  var parts = Map<Text, Part>()
  for at, cents in caps.divide(min(amount, left.sum()), left) {
    if Part.of(cents) is some(part) { parts[entries[at].pledge_id] = part }
  }

  parts
}

// Any change to a sponsor's promises could change a share that they've already paid.
pub fn check_none_collected(db: State, sponsor_key: Str, name: Str) {
  if db.has_paid(sponsor_key) {
    fail calls.invalid(
      "Money has been collected from {name}, so their promises are final. An organizer can void their payments."
    )
  }
}
