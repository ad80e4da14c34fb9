// Proves rule 5 of the figures that the real queries return. Nothing calls this code.
import server/backend { User }
import ./model { paid_for, part_of }
import ./settled
import ./state { Payment, State }
import ./treasury
import ./walkathon

pub fn every_cent_is_accounted_for(db: State, user: User) -> Bool {
  proved require settled.is_square(db)
  claim if succeeds { result }

  shown = treasury.overview(user, db)
  paid_on_bills = walkathon.totals(user, db).collected
  proof bills_have_every_part(db)
  proof each_payment_balances(db.payments.entries())
  shown.received.sum(it => it.total) + shown.holders.sum(it => it.holding.total)
    == paid_on_bills + shown.gifts
}

proof fn each_payment_balances(rows: [(Text, Payment)]) {
  claim rows.sum(row => model.received(row.1)) + rows.sum(row => model.held(row.1))
    == rows.sum(row => model.on_bills(row.1)) + rows.sum(row => model.given(row.1))

  if rows.size > 0 { each_payment_balances(rows[..rows.size - 1]) }
}

spec fn standing_part(payment: Payment, id: Str) -> Int {
  if payment.voided is none { part_of(payment, id) } else { 0 }
}

// Adding up the parts by bill or by payment gives the same sum.
proof fn bills_have_every_part(db: State) {
  require settled.is_square(db)
  claim db.pledges.entries().sum(row => paid_for(db, row.0))
    == db.payments.entries().sum(row => model.on_bills(row.1))

  (bills, payments) = (db.pledges.entries(), db.payments.entries())
  prove every bill in bills {
    paid_for(db, bill.0) == payments.sum(row => standing_part(row.1, bill.0))
  } by {
    only_its_sponsor_pays(db, bill.0)
  }

  prove every row in payments {
    model.on_bills(row.1) == bills.sum(bill => standing_part(row.1, bill.0))
  } by {
    if row.1.voided is none { each_part_has_one_bill(db, row.1) }
  }

  sum_by_rows_or_columns(
    bills,
    payments,
    (bill, row) => standing_part(row.1, bill.0),
    bill => paid_for(db, bill.0),
    row => model.on_bills(row.1),
  )
}

proof fn only_its_sponsor_pays(db: State, id: Text) {
  require settled.is_square(db) and db.pledges.row(id) is not none
  claim paid_for(db, id) == db.payments.entries().sum(row => standing_part(row.1, id))
}

proof fn each_part_has_one_bill(db: State, payment: Payment) {
  require every id, _ in payment.parts { db.pledges.row(id) is not none }
  claim db.pledges.entries().sum(bill => part_of(payment, bill.0))
    == payment.parts.values().sum(part => Int(part))

  (bills, parts) = (db.pledges.entries(), payment.parts.entry_list())
  prove every part in parts {
    part.value == bills.sum(bill => if_same(bill.0, part.key, part.value))
  } by {
    if bills.find_where(bill => bill.0 == part.key) is some(at) {
      sum_differs_at(bills, at, bill => if_same(bill.0, part.key, part.value), _ => 0)
    }
  }

  prove every bill in bills {
    part_of(payment, bill.0) == parts.sum(part => if_same(bill.0, part.key, part.value))
  } by {
    if parts.find_where(part => part.key == bill.0) is some(at) {
      sum_differs_at(parts, at, part => if_same(bill.0, part.key, part.value), _ => 0)
    }
  }

  sum_by_rows_or_columns(
    bills,
    parts,
    (bill, part) => if_same(bill.0, part.key, part.value),
    bill => part_of(payment, bill.0),
    part => Int(part.value),
  )
}

spec fn if_same(id: Str, other_id: Str, cents: Int) -> Int {
  if id == other_id { cents } else { 0 }
}
