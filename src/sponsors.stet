// The organizer's view of each sponsor, across all the walkers whom they back.
import calls
import fields
import unicode
import server/backend { User }
import ../share/money { Cents }
import ../share/terms { Terms }
import ./access
import ./collecting { Bill }
import ./ledger { Account, Standing }
import ./model
import ./state { Sponsor, State }

// Something that the organizer should ask the sponsor about.
pub type Doubt = caps_differ | same_name

pub data Summary {
  sponsor_key: Text,
  name: Text,
  contact: Text,
  walkers: Int,
  cap: Cents?,
  earned: Cents,
  owed: Cents,
  collected: Cents,
  unconfirmed: Int,
  standing: Standing,
  doubt: Doubt?,
}

// One walker's part of a statement. `known_as` is what their family calls the sponsor.
pub data Portion {
  walker_id: Text,
  walker: Text,
  known_as: Text,
  terms: Terms,
  laps: Int,
  is_confirmed: Bool,
  earned: Cents,
  bill: Bill,
}

pub data Statement { summary: Summary, portions: List<Portion> }

pub Summary is fields.Fields
pub Portion is fields.Fields

export query list(user: User, db: State) -> List<Summary> {
  // No walker loses money to a cap that their family didn't write down, without it being flagged.
  claim if succeeds {
    every summary in result {
      if cuts_by_surprise(db, summary.sponsor_key) { summary.doubt == :caps_differ }
    }
  }

  var summaries = access.all_accounts(db, user).map(account => summary_of(db, user, account))
  flag_namesakes(edit summaries)
  summaries
}

spec fn cuts_by_surprise(db: State, sponsor_key: Str) -> Bool {
  cap = model.lowest_cap(model.promises_from(db, sponsor_key))
  any row in model.pledges_from(db, sponsor_key) {
    model.owed_for(db, row.0) < model.earned(model.promise_of(db, row.1))
      and model.stated_cap(row.1.terms) != cap
  }
}

export query statement(user: User, db: State, sponsor_key: Text) -> Statement {
  // It has a bill for each of the sponsor's pledges, and they add up to what it says is owed.
  claim if succeeds {
    result.portions.map(it => it.bill.pledge_id)
      == model.pledges_from(db, sponsor_key).map(row => row.0)
  }

  claim if succeeds {
    every portion in result.portions { portion.bill.is_true_to(db) }
  }

  claim if succeeds {
    result.summary.owed == result.portions.sum(it => it.bill.amount)
  }

  account = access.account(db, user, sponsor_key)
  if account.entries.is_empty() { fail calls.not_found("That sponsor has no promises now.") }
  Statement { summary: summary_of(db, user, account), portions: portions_of(db, user, account) }
}

fn portions_of(db: State, user: User, account: Account) -> List<Portion> {
  proved require account.is_true_to(db)
  claim if succeeds {
    result.map(it => it.bill.pledge_id) == account.entries.map(it => it.pledge_id)
  }

  claim if succeeds {
    every portion in result { portion.bill.is_true_to(db) }
  }

  claim if succeeds {
    result.map(it => it.bill.amount) == account.entries.map(it => it.share)
  }

  account.entries.map(entry => Portion {
    walker_id: entry.walker_id,
    walker: access.walker(db, user, entry.walker_id).name,
    known_as: access.pledge(db, user, entry.pledge_id).1.name,
    terms: entry.promise.terms,
    laps: entry.promise.laps,
    is_confirmed: entry.is_confirmed,
    earned: entry.promise.earned(),
    bill: collecting.bill_of(account, entry.pledge_id),
  })
}

// A sponsor goes by the name on their first promise.
fn summary_of(db: State, user: User, account: Account) -> Summary {
  (_, Sponsor { name, contact }) = access.pledge(db, user, account.entries[0].pledge_id)
  Summary {
    sponsor_key: account.sponsor_key,
    name,
    contact,
    walkers: account.entries.size,
    cap: account.cap,
    earned: account.earned(),
    owed: account.owed(),
    collected: account.collected(),
    unconfirmed: account.unconfirmed(),
    standing: ledger.standing_of(account.unconfirmed(), account.owed(), account.collected()),
    doubt: if do_caps_differ(account) { :caps_differ } else { none },
  }
}

fn do_caps_differ(account: Account) -> Bool {
  account.entries.any(
    it => it.promise.terms is :per_lap(_) and it.promise.terms.cap() != account.cap
  )
}

// Someone who gave one family an email address and another a phone number has two caps. Only full
// names are compared, since half of the school has a sponsor called Grandma.
fn flag_namesakes(edit summaries: List<Summary>) {
  var uses = Map<Text, Int>()
  for summary in summaries { uses.get_or_insert(unicode.name_key(summary.name), 0) += 1 }
  for edit summary in summaries {
    name = unicode.name_key(summary.name)
    if name.has(' ') and uses.get(name) != 1 { summary.doubt = :same_name }
  }
}
