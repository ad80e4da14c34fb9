// Lemmas for `all_accounts`.
part of ledger

// Each pledge is in just one account, so adding up by sponsor or by pledge gives the same sum.
proof fn accounts_add_up(db: State, accounts: [Account]) {
  require every account in accounts { account.is_true_to(db) }
  require every id: Text { is_listed(db, id, accounts) }

  require every j in 0..accounts.size {
    every i in 0..j { accounts[i].sponsor_key != accounts[j].sponsor_key }
  }

  claim accounts.sum(account => account.entries.sum(it => it.share))
    == db.pledges.entries().sum(row => model.owed_for(db, row.0))

  rows = db.pledges.entries()
  prove every account in accounts {
    account.entries.sum(it => it.share) == rows.sum(row => account.part(db, row))
  } by {
    account_adds_up(db, account)
  }

  prove every row in rows {
    model.owed_for(db, row.0) == accounts.sum(account => account.part(db, row))
  } by {
    if accounts.find_where(it => it.sponsor_key == row.1.sponsor_key) is some(at) {
      sum_differs_at(accounts, at, account => account.part(db, row), _ => 0)
    }
  }

  sum_by_rows_or_columns(
    accounts,
    rows,
    (account, row) => account.part(db, row),
    account => account.entries.sum(it => it.share),
    row => model.owed_for(db, row.0),
  )
}

proof fn account_adds_up(db: State, account: Account) {
  require account.is_true_to(db)
  claim account.entries.sum(it => it.share)
    == db.pledges.entries().sum(row => account.part(db, row))

  own = model.pledges_from(db, account.sponsor_key)
  prove account.entries.map(it => it.share) == own.map(row => model.owed_for(db, row.0))
  prove account.entries.sum(it => it.share) == own.sum(row => model.owed_for(db, row.0))
}

spec fn Account.part(self, db: State, row: (Text, Pledge)) -> Int {
  if row.1.sponsor_key == @sponsor_key { model.owed_for(db, row.0) } else { 0 }
}
