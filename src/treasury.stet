// Where the money is: with a family, or received by the school.
import calls { Seen }
import fields
import server/backend { Tx, User }
import ../share/money { Cents }
import ../share/paying { Method }
import ./access
import ./account { name_of }
import ./model
import ./payments { Receipt, Status }
import ./state { Payment, Stamp, State }

// ## Handing in

// All that a family holds. It can only gain payments that are newer than any before, so if `count`
// and `newest_id` are unchanged, so are its payments.
pub data Holding { family_id: Text, total: Cents = 0, count: Int = 0, newest_id: Text = "" }

// By family.
fn holdings_in(rows: [(Text, Payment)]) -> Map<Text, Holding> {
  claim result.values().sum(it => it.total) == rows.sum(row => model.held(row.1))

  var holdings = Map<Text, Holding>()
  for done, (id, payment) in rows {
    invariant holdings.values().sum(it => it.total) == rows[..done].sum(row => model.held(row.1))

    if payment.custody() is not :held { continue }
    family_id = payment.slip.owner
    so_far = holdings.get(family_id) else Holding { family_id }
    holdings[family_id] = Holding {
      family_id,
      total: so_far.total + payment.amount,
      count: so_far.count + 1,
      newest_id: id,
    }
  }

  holdings
}

export query to_hand_in(user: User, db: State) -> Cents {
  db.payments.all_with_key(it => it.holder, user.id).to_list().sum(row => row.1.amount)
}

export mutation receive(user: User, edit db: State, edit tx: Tx, seen: Seen<Status>) {
  access.check_may_receive(user)
  id = seen.value.id
  payment = access.payment(db, user, id)
  if payment.custody() is not :held {
    fail calls.invalid("That payment is already {payment.custody().name}.")
  }

  seen.check_unchanged(Status { id, custody: :held })
  db.payments.put(id, Payment { ..payment, received: Stamp { user_id: user.id, at: tx.now } })
}

export mutation receive_all(user: User, edit db: State, edit tx: Tx, seen: Seen<Holding>) {
  access.check_may_receive(user)
  family_id = seen.value.family_id
  held = db.payments.all_with_key(it => it.holder, family_id).to_list()
  message = "This family's payments have just changed. Check them, and try again."
  seen.check_unchanged(
    holdings_in(held).get(family_id) else Holding { family_id },
    message: message,
  )
  stamp = Stamp { user_id: user.id, at: tx.now }
  spec original = db.payments
  for (id, payment) in held {
    invariant every key: Text {
      identical(db.payments.row(key), original.row(key))
        or (original.row(key) is some(was)
          and was.custody() is :held
          and identical(db.payments.row(key), some(Payment { ..was, received: stamp })))
    }

    db.payments.put(id, Payment { ..payment, received: stamp })
  }
}

// ## The Payments screen

pub data Signature { name: Text, at: Moment }

// `holder` is the name of the family that has the money, if one does.
pub data Listing {
  receipt: Receipt,
  method: Method,
  recorder: Text?,
  at: Moment,
  holder: Text?,
  received: Signature?,
  voided: Signature?,
}

// Two accounts can have one name, so their walkers tell them apart.
pub data Holder { name: Text, walkers: List<Text>, holding: Holding }

pub data Takings { method: Method, total: Cents }

// The payments are newest first, and void ones are in none of the totals.
pub data Overview {
  received: List<Takings>,
  holders: List<Holder>,
  gifts: Cents,
  payments: List<Listing>,
}

pub Holding is fields.Fields
pub Holder is fields.Fields
pub Signature is fields.Fields
pub Listing is fields.Fields

export query overview(user: User, db: State) -> Overview {
  spec saved = db.payments.entries()
  claim if succeeds {
    result.received.sum(it => it.total) == saved.sum(row => model.received(row.1))
  }

  claim if succeeds {
    result.holders.sum(it => it.holding.total) == saved.sum(row => model.held(row.1))
  }

  claim if succeeds { result.gifts == saved.sum(row => model.given(row.1)) }

  rows = access.all_payments(db, user)
  Overview {
    received: Method.all.map(method => Takings { method, total: received_by(method, rows) }),
    holders: holders_of(db, user, holdings_in(rows).values()),
    gifts: gifts_in(rows),
    payments: rows.map(row => listing_of(db, user, row.0, row.1)).reversed(),
  }
}

fn received_by(method: Method, rows: [(Text, Payment)]) -> Cents {
  rows.sum(row => if row.1.custody() is :received and row.1.method == method {
    row.1.amount
  } else {
    0
  })
}

fn gifts_in(rows: [(Text, Payment)]) -> Cents {
  claim result == rows.sum(row => model.given(row.1))

  rows.sum(row => if row.1.custody() is :void { 0 } else { row.1.gift() })
}

fn holders_of(db: State, user: User, holdings: [Holding]) -> List<Holder> {
  claim if succeeds {
    result.sum(it => it.holding.total) == holdings.sum(it => it.total)
  }

  holdings.map(holding => Holder {
    name: name_of(db, holding.family_id),
    walkers: walker_names(db, user, holding.family_id),
    holding,
  })
}

fn walker_names(db: State, user: User, family_id: Str) -> List<Text> {
  ids = db.walkers.all_with_key(it => it.family, family_id).keys()
  ids.map(id => Text(access.walker(db, user, id).name))
}

fn listing_of(db: State, user: User, id: Str, payment: Payment) -> Listing {
  Listing {
    receipt: payments.receipt_of(user, id, payment) else panic("an organizer sees every payment"),
    method: payment.method,
    recorder: payment.recorder_id.map(it => name_of(db, it)),
    at: payment.recorded_at,
    holder: if payment.custody() is :held { name_of(db, payment.slip.owner) } else { none },
    received: payment.received.map(stamp => signature_of(db, stamp)),
    voided: payment.voided.map(stamp => signature_of(db, stamp)),
  }
}

fn signature_of(db: State, stamp: Stamp) -> Signature {
  Signature { name: name_of(db, stamp.user_id), at: stamp.at }
}
