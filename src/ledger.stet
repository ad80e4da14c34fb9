// Works out what each sponsor owes and has paid, from the saved rows. No total is ever stored, so
// none can go out of date. An account spans families, so nobody's name can be read from it.
part ledger_sums

import server/private_rows
import ../share/money { Cents }
import ../share/walking { Laps }
import ./caps { Promise, Stake }
import ./model
import ./state { Payment, Pledge, State }

pub data Entry {
  pledge_id: Text,
  walker_id: Text,
  promise: Promise,
  is_confirmed: Bool,
  share: Cents,
  paid: Cents,
}

// All of one sponsor's promises, and their payments that stand, in the order that they were
// entered.
pub data Account {
  sponsor_key: Text,
  cap: Cents?,
  entries: List<Entry>,
  payments: List<(Text, Payment)>,
}

// The laps that figures go by. Until a count is confirmed, the walker is taken to reach their goal.
pub fn expected_laps(db: State, walker_id: Str) -> Laps {
  claim result == model.laps_of(db, walker_id)

  count = db.counts.get(walker_id)
  if count is some(final) and final.is_confirmed { return final.laps }
  stored = db.walkers.get(walker_id) else panic("each pledge has a walker")
  walker = stored.read(private_rows.read_as(stored.owner)) else never
  max(Int(walker.lap_goal), count?.laps else 0)
}

// It has each of the sponsor's saved pledges once, and no others, and each has its own share.
pub spec fn Account.is_true_to(self, db: State) -> Bool {
  promises = model.promises_from(db, @sponsor_key)
  all_earned = promises.sum(model.earned)
  @entries.map(it => it.pledge_id) == model.pledges_from(db, @sponsor_key).map(row => row.0)
    and (every entry in @entries { entry.is_true_to(db) })
    and identical(@entries.map(it => it.promise), promises)
    and @cap == model.lowest_cap(promises)
    and @entries.sum(it => it.share) == min(all_earned, @cap else all_earned)
}

pub spec fn Entry.is_true_to(self, db: State) -> Bool {
  db.pledges.row(@pledge_id) is some(pledge)
    and @walker_id == pledge.walker_id
    and identical(@promise, model.promise_of(db, pledge))
    and @is_confirmed == (db.counts.row(@walker_id)?.is_confirmed == true)
    and @share == model.owed_for(db, @pledge_id)
    and @paid == model.paid_for(db, @pledge_id)
}

pub fn pledges_from(db: State, sponsor_key: Str) -> List<(Text, Pledge)> {
  claim identical(result, model.pledges_from(db, sponsor_key))

  found = db.pledges.all_with_key(it => it.sponsor, sponsor_key).to_list()
  spec wanted = model.pledges_from(db, sponsor_key)
  prove model.is_by_id(found)
  prove every row in found { wanted.has(row) }
  prove every row in wanted { found.has(row) }
  proof same_members_sorted(found, wanted, (a, b) => a.0 < b.0)
  found
}

fn payments_from(db: State, sponsor_key: Str) -> List<(Text, Payment)> {
  claim identical(result, model.payments_from(db, sponsor_key))

  found = db.payments.all_with_key(it => it.sponsor, sponsor_key).to_list()
  spec wanted = model.payments_from(db, sponsor_key)
  prove model.is_by_id(found)
  prove every row in found { wanted.has(row) }
  prove every row in wanted { found.has(row) }
  proof same_members_sorted(found, wanted, (a, b) => a.0 < b.0)
  found
}

fn paid_by_pledge(payments: [(Text, Payment)]) -> Map<Text, Cents> {
  claim every id: Text {
    (result.get(id) else 0) == payments.sum(row => model.part_of(row.1, id))
  }

  var paid = Map<Text, Cents>()
  for (_, payment) in payments {
    for id, part in payment.parts { paid.get_or_insert(id, 0) += part }
  }

  paid
}

pub fn account_of(db: State, sponsor_key: Str) -> Account {
  claim result.sponsor_key == sponsor_key and result.is_true_to(db)

  // The sponsor isn't billed more than a cap that's saved on any of their pledges.
  claim every id: Text {
    if db.pledges.row(id) is some(pledge)
        and pledge.sponsor_key == sponsor_key
        and pledge.terms.cap() is some(cap) {
      result.entries.sum(it => it.share) <= cap
    }
  }

  pledges = pledges_from(db, sponsor_key)
  promises = pledges.map(((_, pledge)) => Promise {
    terms: pledge.terms,
    laps: expected_laps(db, pledge.walker_id),
  })

  prove identical(promises, model.promises_from(db, sponsor_key))
  shares = caps.shares(promises)
  proof model.each_is_owed_its_share(db, sponsor_key)
  payments = payments_from(db, sponsor_key)
  paid = paid_by_pledge(payments)
  entries = List.filled_by(pledges.size, i => Entry {
    pledge_id: pledges[i].0,
    walker_id: pledges[i].1.walker_id,
    promise: promises[i],
    is_confirmed: db.is_confirmed(pledges[i].1.walker_id),
    share: shares[i],
    paid: paid.get(pledges[i].0) else 0,
  })

  prove every i in 0..entries.size { entries[i].share == model.owed_for(db, entries[i].pledge_id) }
  prove every i in 0..entries.size { entries[i].is_true_to(db) }
  prove entries.map(it => it.share) == shares
  prove entries.sum(it => it.share) == shares.sum()
  Account { sponsor_key, cap: caps.cap_of(promises), entries, payments }
}

// The accounts of these walkers' sponsors, by key.
pub fn accounts_behind(db: State, walker_ids: [Text]) -> Map<Text, Account> {
  claim are_true_to(result, db)

  var accounts = Map<Text, Account>()
  for pledge in walker_ids.flat_map(id => db.pledges.all_with_key(it => it.walker, id).values()) {
    invariant are_true_to(accounts, db)

    key = pledge.sponsor_key
    if not accounts.has(key) { accounts[key] = account_of(db, key) }
  }

  accounts
}

pub spec fn are_true_to(accounts: Map<Text, Account>, db: State) -> Bool {
  every key, account in accounts { account.sponsor_key == key and account.is_true_to(db) }
}

pub fn all_accounts(db: State) -> List<Account> {
  claim every account in result { account.is_true_to(db) and not account.entries.is_empty() }

  // No sponsor is left out, or counted twice.
  claim every id: Text { is_listed(db, id, result) }
  claim every j in 0..result.size {
    every i in 0..j { result[i].sponsor_key != result[j].sponsor_key }
  }

  claim result.sum(account => account.entries.sum(it => it.share))
    == db.pledges.entries().sum(row => model.owed_for(db, row.0))
  claim result.sum(account => account.entries.sum(it => it.paid))
    == db.pledges.entries().sum(row => model.paid_for(db, row.0))

  var accounts = List<Account>(), seen_keys = Set<Text>()
  for row in db.pledges.all() {
    invariant every account in accounts { seen_keys.has(account.sponsor_key) }
    invariant every j in 0..accounts.size {
      every i in 0..j { accounts[i].sponsor_key != accounts[j].sponsor_key }
    }

    sponsor_key = row.value().sponsor_key
    if seen_keys.add(sponsor_key) { accounts.push(account_of(db, sponsor_key)) }
  }

  proof accounts_add_up(db, accounts, :owed)
  proof accounts_add_up(db, accounts, :paid)
  accounts
}

spec fn is_listed(db: State, pledge_id: Str, accounts: [Account]) -> Bool {
  pledge = db.pledges.row(pledge_id) else return true
  any account in accounts { account.sponsor_key == pledge.sponsor_key }
}

pub fn Entry.left(self) -> Cents { @share - @paid }

pub fn Account.earned(self) -> Cents { @entries.sum(it => it.promise.earned()) }
pub fn Account.owed(self) -> Cents { @entries.sum(it => it.share) }
pub fn Account.paid(self) -> Cents { @entries.sum(it => it.paid) }

pub fn Account.unconfirmed(self) -> Int {
  claim every db: State {
    if @is_true_to(db) { (result == 0) == model.has_final_counts(db, @sponsor_key) }
  }

  @entries.count(it => not it.is_confirmed)
}

pub fn Account.entry(self, pledge_id: Str) -> Entry {
  claim result.pledge_id == pledge_id and any entry in @entries { identical(entry, result) }

  @entries[@position(pledge_id)]
}

pub fn Account.stake(self, pledge_id: Str) -> Stake {
  caps.stake_of(@entries.map(it => it.promise), @position(pledge_id))
}

fn Account.position(self, pledge_id: Str) -> Size {
  @entries.find_where(it => it.pledge_id == pledge_id)
    else panic("a pledge is in its sponsor's account")
}
