// What each promise comes to, said plainly in terms of the saved rows. Claims compare the code with
// this. It's never built, and it calls none of the code that it judges, so keep the two apart.
import server/private_rows
import ../share/terms { Terms }
import ../share/walking { Laps }
import ./caps { Promise }
import ./state { Payment, Pledge, State, Walker }

// ## One sponsor's promises

pub spec fn earned(promise: Promise) -> Int {
  claim result >= 0

  match promise.terms {
    :flat(sum) => sum.units
    :per_lap(deal) => deal.rate.units * promise.laps
  }
}

pub spec fn stated_cap(terms: Terms) -> Int? {
  if terms is :per_lap(deal) { deal.cap?.units } else { none }
}

pub spec fn lowest_cap(promises: [Promise]) -> Int? {
  claim every promise in promises {
    if stated_cap(promise.terms) is some(stated) { result is some(cap) and cap <= stated }
  }

  claim if result is some(cap) {
    cap > 0 and any promise in promises { stated_cap(promise.terms) == cap }
  }

  last = promises.last() else return none
  others = lowest_cap(promises[..promises.size - 1])
  stated = stated_cap(last.terms) else return others
  min(stated, others else stated)
}

// What the sponsor owes for a promise that earns `own`, given what their earlier and later ones
// earn.
pub spec fn portion(cap: Int?, earlier: Int, own: Int, later: Int) -> Int {
  total = earlier + own + later
  owed = min(total, cap else total)
  if total == 0 { 0 } else { owed * (earlier + own) / total - owed * earlier / total }
}

// The share of the promise at `at`, if it earned `own` and the others stayed as they are.
pub spec fn share_if(promises: [Promise], at: Int, own: Int) -> Int {
  portion(lowest_cap(promises), promises[..at].sum(earned), own, promises[at + 1..].sum(earned))
}

pub spec fn share(promises: [Promise], at: Int) -> Int {
  share_if(promises, at, earned(promises[at]))
}

// What the item at `at` gets, if up to `amount` is divided in the same way among these `sizes`.
pub spec fn part(amount: Int, sizes: [Int], at: Int) -> Int {
  portion(amount, sizes[..at].sum(), sizes[at], sizes[at + 1..].sum())
}

// ## The saved rows

pub spec fn walker_of(db: State, walker_id: Str) -> Walker? {
  stored = try db.walkers.row(walker_id)
  stored.read(private_rows.read_as(stored.owner))
}

// A confirmed count, or else the higher of the walker's goal and their count so far.
pub spec fn laps_of(db: State, walker_id: Str) -> Laps {
  count = db.counts.row(walker_id)
  if count is some(final) and final.is_confirmed { return final.laps }
  stored = db.walkers.row(walker_id) else return 0
  walker = stored.read(private_rows.read_as(stored.owner)) else return 0
  max(Int(walker.lap_goal), count?.laps else 0)
}

// By id, which is the order that they were entered in.
pub spec fn pledges_from(db: State, sponsor_key: Str) -> [(Text, Pledge)] {
  claim is_by_id(result)
  claim every row in result {
    row.1.sponsor_key == sponsor_key and identical(db.pledges.row(row.0), some(row.1))
  }

  claim every id: Text {
    if db.pledges.row(id)?.sponsor_key == sponsor_key {
      any row in result { row.0 == id }
    }
  }

  db.pledges.entries().filter(row => row.1.sponsor_key == sponsor_key)
}

pub spec fn promise_of(db: State, pledge: Pledge) -> Promise {
  Promise { terms: pledge.terms, laps: laps_of(db, pledge.walker_id) }
}

pub spec fn promises_from(db: State, sponsor_key: Str) -> [Promise] {
  pledges_from(db, sponsor_key).map(row => promise_of(db, row.1))
}

// What the sponsor owes for the pledge that has this id.
pub spec fn owed_for(db: State, id: Str) -> Int {
  pledge = db.pledges.row(id) else return 0
  at = pledges_from(db, pledge.sponsor_key).find_where(row => row.0 == id) else return 0
  share(promises_from(db, pledge.sponsor_key), at)
}

// The sponsor's payments that stand, by id.
pub spec fn payments_from(db: State, sponsor_key: Str) -> [(Text, Payment)] {
  claim is_by_id(result)
  claim every row in result {
    row.1.sponsor_key == sponsor_key
      and row.1.voided is none
      and identical(db.payments.row(row.0), some(row.1))
  }

  claim every id: Text {
    if db.payments.row(id) is some(saved)
        and saved.sponsor_key == sponsor_key
        and saved.voided is none {
      any row in result { row.0 == id }
    }
  }

  db.payments.entries().filter(row => row.1.sponsor_key == sponsor_key and row.1.voided is none)
}

// What has been paid for the pledge that has this id.
pub spec fn paid_for(db: State, id: Str) -> Int {
  pledge = db.pledges.row(id) else return 0
  payments_from(db, pledge.sponsor_key).sum(row => part_of(row.1, id))
}

pub spec fn left_on(db: State, id: Str) -> Int { owed_for(db, id) - paid_for(db, id) }

pub spec fn part_of(payment: Payment, id: Str) -> Int {
  claim result >= 0

  if payment.parts.get(id) is some(cents) { cents } else { 0 }
}

pub spec fn has_final_counts(db: State, sponsor_key: Str) -> Bool {
  every row in pledges_from(db, sponsor_key) {
    db.counts.row(row.1.walker_id)?.is_confirmed == true
  }
}

pub spec fn is_uneven(db: State, sponsor_key: Str) -> Bool {
  promises = promises_from(db, sponsor_key)
  lowest_cap(promises) is some(cap)
    and promises.sum(earned) > cap
    and spans_families(db, sponsor_key)
    and not has_one_rate(promises)
}

pub spec fn spans_families(db: State, sponsor_key: Str) -> Bool {
  rows = pledges_from(db, sponsor_key)
  any a in rows {
    any b in rows {
      db.walkers.row(a.1.walker_id)?.owner != db.walkers.row(b.1.walker_id)?.owner
    }
  }
}

pub spec fn has_one_rate(promises: [Promise]) -> Bool {
  every a in promises {
    every b in promises {
      a.terms is :per_lap(one) and b.terms is :per_lap(other) and one.rate == other.rate
    }
  }
}

// The ids of a walker's pledges, in order.
pub spec fn pledges_to(db: State, walker_id: Str) -> [Text] {
  claim every j in 0..result.size {
    every i in 0..j { result[i] < result[j] }
  }

  claim every id: Text {
    result.has(id) == (db.pledges.row(id)?.walker_id == walker_id)
  }

  db.pledges.entries().filter(row => row.1.walker_id == walker_id).map(row => row.0)
}

pub spec fn total_for(db: State, walker_id: Str) -> Int {
  pledges_to(db, walker_id).sum(id => owed_for(db, id))
}

// ## What a payment adds to each of the school's totals

pub spec fn on_bills(payment: Payment) -> Int {
  if payment.voided is none { payment.parts.values().sum(part => Int(part)) } else { 0 }
}

pub spec fn given(payment: Payment) -> Int {
  if payment.voided is none { payment.amount - on_bills(payment) } else { 0 }
}

pub spec fn held(payment: Payment) -> Int {
  if payment.voided is none and payment.received is none { payment.amount } else { 0 }
}

pub spec fn received(payment: Payment) -> Int {
  if payment.voided is none and payment.received is not none { payment.amount } else { 0 }
}

// ## If one walker went a different distance

pub spec fn owed_if(db: State, id: Str, laps: Laps) -> Int {
  pledge = db.pledges.row(id) else return 0
  at = pledges_from(db, pledge.sponsor_key).find_where(row => row.0 == id) else return 0
  share_if(promises_from(db, pledge.sponsor_key), at, earned(Promise { terms: pledge.terms, laps }))
}

// What that pledge's sponsor would then owe to all of their walkers.
pub spec fn owed_in_all_if(db: State, id: Str, laps: Laps) -> Int {
  pledge = db.pledges.row(id) else return 0
  promises = promises_from(db, pledge.sponsor_key)
  by_others = promises.sum(earned) - earned(promise_of(db, pledge))
  total = by_others + earned(Promise { terms: pledge.terms, laps })
  min(total, lowest_cap(promises) else total)
}

// What the sponsor owes on top for this lap, and what it moves from their other walkers.
pub spec fn raised_by(db: State, id: Str, lap: Laps) -> Int {
  if lap == 0 {
    0
  } else {
    owed_in_all_if(db, id, lap) - owed_in_all_if(db, id, lap - 1)
  }
}

pub spec fn moved_by(db: State, id: Str, lap: Laps) -> Int {
  if lap == 0 {
    0
  } else {
    owed_if(db, id, lap) - owed_if(db, id, lap - 1) - raised_by(db, id, lap)
  }
}

pub spec fn total_if(db: State, walker_id: Str, laps: Laps) -> Int {
  pledges_to(db, walker_id).sum(id => owed_if(db, id, laps))
}

// ## Lemmas

pub spec fn is_by_id<T>(rows: [(Text, T)]) -> Bool {
  every j in 0..rows.size {
    every i in 0..j { rows[i].0 < rows[j].0 }
  }
}

pub proof fn each_is_owed_its_share(db: State, sponsor_key: Str) {
  spec rows = pledges_from(db, sponsor_key)
  claim every i in 0..rows.size {
    owed_for(db, rows[i].0) == share(promises_from(db, sponsor_key), i)
  }
}

pub proof fn total_grows(db: State, walker_id: Str, fewer: Laps, more: Laps) {
  require fewer <= more
  claim total_if(db, walker_id, fewer) <= total_if(db, walker_id, more)

  ids = pledges_to(db, walker_id)
  prove every id in ids { owed_if(db, id, fewer) <= owed_if(db, id, more) } by {
    share_grows(db, id, fewer, more)
  }

  sum_le(ids, id => owed_if(db, id, fewer), id => owed_if(db, id, more))
}

proof fn share_grows(db: State, id: Str, fewer: Laps, more: Laps) {
  require fewer <= more
  claim owed_if(db, id, fewer) <= owed_if(db, id, more)

  Pledge { sponsor_key, terms, .. } = db.pledges.row(id) else return
  at = pledges_from(db, sponsor_key).find_where(row => row.0 == id) else return
  promises = promises_from(db, sponsor_key)
  portion_grows(
    lowest_cap(promises),
    promises[..at].sum(earned),
    promises[at + 1..].sum(earned),
    earned(Promise { terms, laps: fewer }),
    earned(Promise { terms, laps: more }),
  )
}

// The earlier promises' part of the cap can only shrink, and so can the later ones'.
pub proof fn portion_grows(cap: Int?, earlier: Int, later: Int, less: Int, more: Int) {
  require (cap else 0) >= 0 and earlier >= 0 and later >= 0 and 0 <= less <= more
  claim portion(cap, earlier, less, later) <= portion(cap, earlier, more, later)

  (total, new_total) = (earlier + less + later, earlier + more + later)
  (owed, new_owed) = (min(total, cap else total), min(new_total, cap else new_total))
  if total > 0 {
    // The share starts no later than it did,
    rounding_keeps_order(new_owed * earlier, new_total, owed * earlier, total)

    // and ends no sooner.
    rounding_keeps_order(owed * (earlier + less), total, new_owed * (earlier + more), new_total)
  }
}

proof fn rounding_keeps_order(a: Int, a_divisor: Int, b: Int, b_divisor: Int) {
  require a >= 0 and b >= 0 and a_divisor > 0 and b_divisor > 0 and a * b_divisor <= b * a_divisor
  claim a / a_divisor <= b / b_divisor
}
