// Rule 4 is tested when a payment is recorded. This shows that no later change can make it false,
// such as a new promise that would shrink a share that's been paid. It also shows that no family
// can change a bill once it's due.
import ./model { laps_of, owed_for, paid_for, part_of, payments_from, pledges_from, promises_from }
import ./state { Payment, State }

// Each part of a payment that stands is for a bill of that sponsor's, which isn't overpaid.
pub spec fn is_square(db: State) -> Bool {
  every payment_id: Text, id: Text {
    if db.payments.row(payment_id) is some(payment)
        and payment.voided is none
        and payment.parts.has(id) {
      is_rightly_paid(db, payment.sponsor_key, id)
    }
  }
}

spec fn is_rightly_paid(db: State, sponsor_key: Str, id: Str) -> Bool {
  db.pledges.row(id)?.sponsor_key == sponsor_key
    and model.has_final_counts(db, sponsor_key)
    and paid_for(db, id) <= owed_for(db, id)
}

// Whether the sponsor's counts are all confirmed, and this bill of theirs is for `amount`. It may
// have been paid.
pub spec fn is_final_bill(db: State, sponsor_key: Str, id: Str, amount: Int) -> Bool {
  db.pledges.row(id)?.sponsor_key == sponsor_key
    and model.has_final_counts(db, sponsor_key)
    and amount == owed_for(db, id)
}

// What `State.rules` proves of every change: each part of a new payment is right as things now
// stand. Any other payment that stands did so before, with the same parts and the same shares.
pub spec fn respects_payments(before: State, after: State) -> Bool {
  every payment_id: Text {
    if after.payments.row(payment_id) is some(payment) and payment.voided is none {
      if before.payments.row(payment_id) is some(saved) {
        saved.voided is none
          and saved.sponsor_key == payment.sponsor_key
          and identical(saved.parts, payment.parts)
          and is_untouched(before, after, payment.sponsor_key)
      } else {
        every id, _ in payment.parts { is_rightly_paid(after, payment.sponsor_key, id) }
      }
    }
  }
}

// What `State.rules` proves of every change that a family makes.
pub spec fn respects_final_bills(before: State, after: State) -> Bool {
  every id: Text {
    if before.pledges.row(id) is some(pledge) and not is_waiting(before, pledge.sponsor_key) {
      is_untouched(before, after, pledge.sponsor_key)
    }
  }
}

spec fn is_waiting(db: State, sponsor_key: Str) -> Bool {
  any id: Text {
    db.pledges.row(id) is some(pledge)
      and pledge.sponsor_key == sponsor_key
      and db.counts.row(pledge.walker_id)?.is_confirmed != true
  }
}

// Whether the sponsor has the same pledges, and their walkers have the same counts.
spec fn is_untouched(before: State, after: State, sponsor_key: Str) -> Bool {
  every id: Text {
    if before.pledges.row(id) is some(pledge) and pledge.sponsor_key == sponsor_key {
      identical(after.pledges.row(id), some(pledge))
        and identical(after.counts.row(pledge.walker_id), before.counts.row(pledge.walker_id))
    } else {
      after.pledges.row(id)?.sponsor_key != sponsor_key
    }
  }
}

pub proof fn a_new_server_is_square() { claim is_square(State {}) }

pub proof fn stays_square(before: State, after: State) {
  require is_square(before) and respects_payments(before, after)
  claim is_square(after)

  prove every payment_id: Text, id: Text {
    if after.payments.row(payment_id) is some(payment)
        and payment.voided is none
        and payment.parts.has(id) {
      is_rightly_paid(after, payment.sponsor_key, id)
    }
  } by {
    stays_rightly_paid(before, after, payment_id, id)
  }
}

proof fn stays_rightly_paid(before: State, after: State, payment_id: Text, id: Text) {
  require is_square(before) and respects_payments(before, after)
  claim if after.payments.row(payment_id) is some(it) and it.voided is none and it.parts.has(id) {
    is_rightly_paid(after, it.sponsor_key, id)
  }

  payment = after.payments.row(payment_id) else return
  if payment.voided is not none or not payment.parts.has(id) { return }
  sponsor_key = payment.sponsor_key
  standing = payments_from(after, sponsor_key)

  // If the bill has a new payment, `respects_payments` says that it's right.
  if standing.any(row => row.1.parts.has(id) and before.payments.row(row.0) is none) { return }

  // Otherwise its share is the same, and it can only have lost payments.
  prove is_rightly_paid(before, sponsor_key, id)
  an_untouched_bill_stays(before, after, sponsor_key, id, owed_for(before, id))
  fewer_pay_no_more(standing, payments_from(before, sponsor_key), id)
}

proof fn fewer_pay_no_more(few: [(Text, Payment)], many: [(Text, Payment)], id: Str) {
  require model.is_by_id(few) and model.is_by_id(many)
  require every row in few {
    part_of(row.1, id) == 0 or any other in many {
      other.0 == row.0 and part_of(other.1, id) == part_of(row.1, id)
    }
  }

  claim few.sum(row => part_of(row.1, id)) <= many.sum(row => part_of(row.1, id))

  last = few.last() else return
  if part_of(last.1, id) == 0 {
    fewer_pay_no_more(few[..few.size - 1], many, id)
  } else if many.last()?.0 == last.0 {
    fewer_pay_no_more(few[..few.size - 1], many[..many.size - 1], id)
  } else {
    fewer_pay_no_more(few, many[..many.size - 1], id)
  }
}

pub proof fn a_final_bill_stays(
  before: State,
  after: State,
  sponsor_key: Text,
  id: Str,
  amount: Int,
) {
  require respects_final_bills(before, after) and is_final_bill(before, sponsor_key, id, amount)
  claim is_final_bill(after, sponsor_key, id, amount)

  an_untouched_bill_stays(before, after, sponsor_key, id, amount)
}

proof fn an_untouched_bill_stays(
  before: State,
  after: State,
  sponsor_key: Str,
  id: Str,
  amount: Int,
) {
  spec was_final = is_final_bill(before, sponsor_key, id, amount)
  claim if was_final and is_untouched(before, after, sponsor_key) {
    is_final_bill(after, sponsor_key, id, amount)
  }

  if not (was_final and is_untouched(before, after, sponsor_key)) { return }
  (was, now) = (pledges_from(before, sponsor_key), pledges_from(after, sponsor_key))

  // Both lists have the same rows, in order of id, so they're equal.
  prove every row in now { was.has(row) }
  prove every row in was { now.has(row) }
  same_members_sorted(was, now, (a, b) => a.0 < b.0)
  prove every row in was {
    laps_of(before, row.1.walker_id) == laps_of(after, row.1.walker_id)
  }

  prove identical(promises_from(before, sponsor_key), promises_from(after, sponsor_key))
}
