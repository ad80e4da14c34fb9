// Lemmas for `all_accounts`.
part of ledger

type Figure = owed | paid

spec fn Figure.in_entry(self, entry: Entry) -> Int {
  if self is :owed { entry.share } else { entry.paid }
}

spec fn Figure.in_model(self, db: State, id: Str) -> Int {
  if self is :owed { model.owed_for(db, id) } else { model.paid_for(db, id) }
}

// Each pledge is in just one account, so adding up by sponsor or by pledge gives the same sum.
proof fn accounts_add_up(db: State, accounts: [Account], figure: Figure) {
  require every account in accounts { account.is_true_to(db) }
  require every id: Text { is_listed(db, id, accounts) }

  require every j in 0..accounts.size {
    every i in 0..j { accounts[i].sponsor_key != accounts[j].sponsor_key }
  }

  claim accounts.sum(account => account.entries.sum(it => figure.in_entry(it)))
    == db.pledges.entries().sum(row => figure.in_model(db, row.0))

  rows = db.pledges.entries()
  prove every account in accounts {
    account.entries.sum(it => figure.in_entry(it)) == rows.sum(row => account.part(db, row, figure))
  } by {
    account_adds_up(db, account, figure)
  }

  prove every row in rows {
    figure.in_model(db, row.0) == accounts.sum(account => account.part(db, row, figure))
  } by {
    if accounts.find_where(it => it.sponsor_key == row.1.sponsor_key) is some(at) {
      sum_differs_at(accounts, at, account => account.part(db, row, figure), _ => 0)
    }
  }

  sum_by_rows_or_columns(
    accounts,
    rows,
    (account, row) => account.part(db, row, figure),
    account => account.entries.sum(it => figure.in_entry(it)),
    row => figure.in_model(db, row.0),
  )
}

proof fn account_adds_up(db: State, account: Account, figure: Figure) {
  require account.is_true_to(db)
  claim account.entries.sum(it => figure.in_entry(it))
    == db.pledges.entries().sum(row => account.part(db, row, figure))

  own = model.pledges_from(db, account.sponsor_key)
  prove account.entries.map(it => figure.in_entry(it)) == own.map(row => figure.in_model(db, row.0))
  prove account.entries.sum(it => figure.in_entry(it)) == own.sum(row => figure.in_model(db, row.0))
}

spec fn Account.part(self, db: State, row: (Text, Pledge), figure: Figure) -> Int {
  if row.1.sponsor_key == @sponsor_key { figure.in_model(db, row.0) } else { 0 }
}
