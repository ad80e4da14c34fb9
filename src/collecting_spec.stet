// What `record` claims, said in terms of the saved rows. None of this is built.
part of collecting

spec fn WhichBills.owed_by(self, db: State) -> Text? {
  match self {
    :one(id) | :own(id) => db.pledges.row(id)?.sponsor_key
    :all(sponsor_key) => sponsor_key
  }
}

spec fn WhichBills.pledge_ids(self, db: State, user: User, sponsor_key: Str) -> [Text] {
  claim every j in 0..result.size {
    every i in 0..j { result[i] < result[j] }
  }

  claim every id in result {
    db.pledges.row(id) is some(pledge)
      and pledge.sponsor_key == sponsor_key
      and @has(db, user, id, pledge.walker_id)
  }

  model.pledges_from(db, sponsor_key)
    .filter(row => @has(db, user, row.0, row.1.walker_id))
    .map(row => row.0)
}

spec fn WhichBills.are_all(self, db: State, user: User, sponsor_key: Str) -> Bool {
  @pledge_ids(db, user, sponsor_key) == model.pledges_from(db, sponsor_key).map(row => row.0)
}

spec fn WhichBills.has(self, db: State, user: User, id: Str, walker_id: Str) -> Bool {
  match self {
    :one(only) => id == only
    :own(_) => db.walkers.row(walker_id)?.owner == user.id
    :all(_) => true
  }
}

// Each part is for one of the sponsor's bills, and is no more than what's left on that.
spec fn fits(db: State, payment: Payment) -> Bool {
  every id, part in payment.parts {
    db.pledges.row(id)?.sponsor_key == payment.sponsor_key and part <= model.left_on(db, id)
  }
}

// The person saw what was truly left on these bills. The payment is divided by that, and the rest
// of it is a gift. If that leaves out a bill, they said that they meant it.
pub spec fn is_as_tendered(
  db: State,
  user: User,
  saved: Payment,
  seen: Balance,
  tender: Tender,
) -> Bool {
  ids = seen.bills.pledge_ids(db, user, saved.sponsor_key)
  seen.bills.owed_by(db) == saved.sponsor_key
    and seen.left == ids.map(id => model.left_on(db, id))
    and saved.amount == tender.amount.units
    and saved.method == tender.method
    and (every i in 0..ids.size {
      model.part_of(saved, ids[i]) == model.part(saved.amount, seen.left, i)
    })
    and seen.left.sum() > 0
    and saved.gift() == max(0, saved.amount - seen.left.sum())
    and (saved.gift() == 0
      or tender.is_gift_meant
      or seen.bills.are_all(db, user, saved.sponsor_key))
}

// Whether this payment leaves nothing to pay on any of its sponsor's bills.
spec fn pays_off(db: State, payment: Payment) -> Bool {
  every row in model.pledges_from(db, payment.sponsor_key) {
    model.part_of(payment, row.0) == model.left_on(db, row.0)
  }
}

// Whether the user may pay these bills, has a screen that's up to date, has typed an amount that's
// allowed and has ticked any gift that they're asked about.
pub spec fn may_record(db: State, user: User, seen: Seen<Balance>, tender: Tender) -> Bool {
  Balance { bills, left } = seen.value
  sponsor_key = bills.owed_by(db) else return false
  may_pay = match bills {
    :one(id) => db.pledges.row(id) is some(pledge) and access.may_see(db, user, pledge.walker_id)
    :own(id) => db.pledges.row(id) is some(pledge) and db.family_of(pledge.walker_id) == user.id
    :all(_) => user.role >= stated.organizer_rank
  }

  rules.is_linked(db)
    and may_pay
    and model.has_final_counts(db, sponsor_key)
    and left == bills.pledge_ids(db, user, sponsor_key).map(id => model.left_on(db, id))
    and left.sum() > 0
    and tender.amount.units <= left.sum() + stated.max_gift
    and (tender.amount.units <= left.sum()
      or tender.is_gift_meant
      or bills.are_all(db, user, sponsor_key))
    and seen.check_unchanged(seen.value) succeeds
}

proof fn filters_agree(
  db: State,
  user: User,
  bills: WhichBills,
  entries: [Entry],
  rows: [(Text, Pledge)],
) {
  require entries.size == rows.size
  require every i in 0..rows.size {
    entries[i].pledge_id == rows[i].0 and entries[i].walker_id == rows[i].1.walker_id
  }

  claim entries
      .filter(it => bills.has(db, user, it.pledge_id, it.walker_id))
      .map(it => it.pledge_id)
    == rows.filter(row => bills.has(db, user, row.0, row.1.walker_id)).map(row => row.0)

  if rows.size > 0 {
    filters_agree(db, user, bills, entries[..rows.size - 1], rows[..rows.size - 1])
  }
}
