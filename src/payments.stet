// What people see of a payment, and voiding one.
import calls { Seen }
import fields
import server/backend { Tx, User }
import ../share/money { Cents }
import ../share/paying { Method }
import ./access
import ./account { name_of }
import ./ledger { Account }
import ./state { Custody, Payment, Stamp, State }

// What someone is looking at when they decide about a payment. Nothing else in one can change.
pub data Status { id: Text, custody: Custody }

// What only the organizers, and a family that took the money, may know about a payment.
pub data Receipt {
  status: Status,
  sponsor: Text,
  contact: Text,
  amount: Cents,
  gift: Cents,
  note: Text?,
  may_void: Bool,
}

pub Status is fields.Fields
pub Receipt is fields.Fields

// One bill's part of a payment.
pub data Credit { part: Cents, method: Method, recorder: Text?, at: Moment, receipt: Receipt? }

pub fn receipt_of(user: User, id: Str, payment: Payment) -> Receipt? {
  slip = try access.open(user, payment.slip)
  Receipt {
    status: Status { id, custody: payment.custody() },
    sponsor: slip.sponsor.name,
    contact: slip.sponsor.contact,
    amount: payment.amount,
    gift: payment.gift(),
    note: slip.note.map(note => Text(note)),
    may_void: access.may_void(user, payment),
  }
}

// Oldest first.
pub fn credits_of(db: State, user: User, account: Account, pledge_id: Str) -> List<Credit> {
  account.payments.filter_map(((id, payment)) => some(Credit {
    part: try payment.parts.get(pledge_id),
    method: payment.method,
    recorder: payment.recorder_id.map(it => name_of(db, it)),
    at: payment.recorded_at,
    receipt: receipt_of(user, id, payment),
  }))
}

export mutation void(user: User, edit db: State, edit tx: Tx, seen: Seen<Status>) {
  claim if succeeds { db.payments.row(seen.value.id)?.voided is not none }
  claim db.payments.differs_only_at(old db.payments, seen.value.id)

  id = seen.value.id
  payment = access.payment(db, user, id)
  if payment.custody() is :void { fail calls.invalid("That payment is already void.") }
  if not access.may_void(user, payment) {
    fail calls.forbidden("The school has received this payment, so ask an organizer to void it.")
  }

  seen.check_unchanged(Status { id, custody: payment.custody() })
  db.payments.put(id, Payment { ..payment, voided: Stamp { user_id: user.id, at: tx.now } })
}
