// The organizer's view of each sponsor, across all the walkers whom they back.
import calls
import fields
import server/backend { User }
import ../share/money { Cents }
import ../share/terms { Terms }
import ./access
import ./billing { Bill }
import ./caps { Promise }
import ./ledger { Account }
import ./listed_twice { Mention }
import ./model
import ./payments { Credit }
import ./state { Sponsor, State }

// Something that the organizer should ask the sponsor about.
pub type Doubt = caps_differ | listed_twice | uneven_split

// A sponsor is `due` until nothing is left on any of their bills, however much they've paid.
pub type SponsorStanding = waiting | due | collected | nothing_owed

pub data Summary {
  sponsor_key: Text,
  name: Text,
  contact: Text,
  walkers: Int,
  cap: Cents?,
  earned: Cents,
  owed: Cents,
  collected: Cents,
  unconfirmed: Int,
  standing: SponsorStanding,
  doubts: List<Doubt>,
}

// One walker's part of a statement. `known_as` is what their family calls the sponsor.
pub data Portion {
  walker_id: Text,
  walker: Text,
  known_as: Text,
  terms: Terms,
  laps: Int,
  is_confirmed: Bool,
  earned: Cents,
  bill: Bill,
  credits: List<Credit>,
}

pub data Statement { summary: Summary, portions: List<Portion> }

pub Summary is fields.Fields
pub Portion is fields.Fields

export query list(user: User, db: State) -> List<Summary> {
  claim if succeeds {
    every summary in result { summary.flags_any_cut(db) and summary.flags_just_uneven(db) }
  }

  accounts = access.all_accounts(db, user)
  doubled = listed_twice.rows_in(mentions_in(db, user, accounts))
  var summaries = List<Summary>()
  for row, account in accounts {
    invariant every summary in summaries { summary.flags_any_cut(db) }
    invariant every summary in summaries { summary.flags_just_uneven(db) }

    summaries.push(summary_of(db, user, account, is_listed_twice: doubled.has(row)))
  }

  summaries
}

fn mentions_in(db: State, user: User, accounts: [Account]) -> List<Mention> {
  var mentions = List<Mention>()
  for row, account in accounts {
    for entry in account.entries {
      mentions.push(Mention { row, sponsor: access.pledge(db, user, entry.pledge_id).1 })
    }
  }

  mentions
}

// If a walker loses money to a cap that isn't on their own promise, the organizer is told.
spec fn Summary.flags_any_cut(self, db: State) -> Bool {
  @doubts.has(:caps_differ) or not cuts_by_surprise(db, @sponsor_key)
}

spec fn cuts_by_surprise(db: State, sponsor_key: Str) -> Bool {
  cap = model.lowest_cap(model.promises_from(db, sponsor_key))
  any row in model.pledges_from(db, sponsor_key) {
    model.owed_for(db, row.0) < model.earned(model.promise_of(db, row.1))
      and model.stated_cap(row.1.terms) != cap
  }
}

spec fn Summary.flags_just_uneven(self, db: State) -> Bool {
  @doubts.has(:uneven_split) == model.is_uneven(db, @sponsor_key)
}

export query statement(user: User, db: State, sponsor_key: Text) -> Statement {
  // It has a bill for each of the sponsor's pledges, and they add up to what it says is owed.
  claim if succeeds {
    result.portions.map(it => it.bill.pledge_id)
      == model.pledges_from(db, sponsor_key).map(row => row.0)
  }

  claim if succeeds {
    every portion in result.portions { portion.bill.is_true_to(db) }
  }

  claim if succeeds {
    result.summary.owed == result.portions.sum(it => it.bill.amount)
  }

  account = access.account(db, user, sponsor_key)
  if account.entries.is_empty() { fail calls.not_found("That sponsor has no promises now.") }

  // By the rule in NOTES.md, a statement never says "Listed twice?". Only the list does.
  summary = summary_of(db, user, account, is_listed_twice: false)
  Statement { summary, portions: portions_of(db, user, account) }
}

fn portions_of(db: State, user: User, account: Account) -> List<Portion> {
  proved require account.is_true_to(db)
  claim if succeeds {
    result.map(it => it.bill.pledge_id) == account.entries.map(it => it.pledge_id)
  }

  claim if succeeds {
    every portion in result { portion.bill.is_true_to(db) }
  }

  claim if succeeds {
    result.map(it => it.bill.amount) == account.entries.map(it => it.share)
  }

  account.entries.map(entry => Portion {
    walker_id: entry.walker_id,
    walker: access.walker(db, user, entry.walker_id).name,
    known_as: access.pledge(db, user, entry.pledge_id).1.name,
    terms: entry.promise.terms,
    laps: entry.promise.laps,
    is_confirmed: entry.is_confirmed,
    earned: entry.promise.earned(),
    bill: billing.bill_of(account, entry.pledge_id),
    credits: payments.credits_of(db, user, account, entry.pledge_id),
  })
}

// A sponsor goes by the name on their first promise.
fn summary_of(db: State, user: User, account: Account, is_listed_twice: Bool) -> Summary {
  claim if succeeds {
    result.sponsor_key == account.sponsor_key and result.owed == account.entries.sum(it => it.share)
  }

  claim if succeeds and account.is_true_to(db) { result.flags_any_cut(db) }
  claim if succeeds and account.is_true_to(db) { result.flags_just_uneven(db) }

  var doubts = List<Doubt>()
  if do_caps_differ(account) { doubts.push(:caps_differ) }
  if is_listed_twice { doubts.push(:listed_twice) }
  if is_split_unevenly(db, account) { doubts.push(:uneven_split) }
  (_, Sponsor { name, contact }) = access.pledge(db, user, account.entries[0].pledge_id)
  Summary {
    sponsor_key: account.sponsor_key,
    name,
    contact,
    walkers: account.entries.size,
    cap: account.cap,
    earned: account.earned(),
    owed: account.owed(),
    collected: account.paid(),
    unconfirmed: account.unconfirmed(),
    standing: standing_of(account),
    doubts,
  }
}

fn standing_of(account: Account) -> SponsorStanding {
  if account.unconfirmed() > 0 { return :waiting }
  owed = account.owed()
  if owed == 0 { return :nothing_owed }
  if account.paid() == owed { :collected } else { :due }
}

// A flat sum names no cap, so it disagrees only with one that cuts it.
fn do_caps_differ(account: Account) -> Bool {
  account.entries.any(entry => match entry.promise.terms {
    :per_lap(_) => entry.promise.terms.cap() != account.cap
    :flat(_) => entry.share < entry.promise.earned()
  })
}

// Once a cap is full, a family that writes down a larger promise takes from the others' shares.
fn is_split_unevenly(db: State, account: Account) -> Bool {
  claim if account.is_true_to(db) { result == model.is_uneven(db, account.sponsor_key) }

  cap = account.cap else return false
  promises = account.entries.map(it => it.promise)
  caps.total_earned(promises) > cap and spans_families(db, account) and not has_one_rate(promises)
}

fn spans_families(db: State, account: Account) -> Bool {
  claim if account.is_true_to(db) { result == model.spans_families(db, account.sponsor_key) }

  first = db.family_of(account.entries[0].walker_id)
  account.entries.any(it => db.family_of(it.walker_id) != first)
}

fn has_one_rate(promises: [Promise]) -> Bool {
  claim result == model.has_one_rate(promises)

  :per_lap(first) = promises[0].terms else return false
  promises.all(it => it.terms is :per_lap(deal) and deal.rate == first.rate)
}
