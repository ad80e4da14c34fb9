// A walker's pledge book, which has what each of their promises comes to.
import server/backend { User }
import ../share/money { Cents }
import ../share/walking { Laps }
import ./access
import ./billing { Bill }
import ./ledger { Account }
import ./model
import ./payments { Credit }
import ./pledges { Written }
import ./rules
import ./state { State }
import ./walkers { Profile }

// What a family may know about the other walkers whom one of their sponsors backs. `names` has a
// few of those whom the user could look up anyway, such as a brother or a sister.
pub data Others { count: Int, names: List<Text>, earned: Cents }

pub data Line {
  pledge: Written,
  earned: Cents,
  bill: Bill,
  credits: List<Credit>,
  cap: Cents?,
  others: Others,
  unconfirmed: Int,
}

pub data Book {
  key walker_id: Text,
  profile: Profile,
  counted: Laps?,
  is_confirmed: Bool,
  expected_laps: Laps,
  may_change: Bool,
  lines: List<Line>,
}

const max_names = 3

export query mine(user: User, db: State) -> List<Book> {
  claim if succeeds {
    every book in result { book.is_true_to(db) }
  }

  claim if succeeds {
    every id: Text {
      (any book in result { book.walker_id == id }) == (db.walkers.row(id)?.owner == user.id)
    }
  }

  // Brothers and sisters share sponsors, so each one's account is worked out just once.
  ids = access.own_walkers(db, user).keys()
  accounts = ledger.accounts_behind(db, ids)
  ids.map(id => book_of(db, user, accounts, id))
}

export query one(user: User, db: State, walker_id: Text) -> Book {
  claim if succeeds { result.walker_id == walker_id and result.is_true_to(db) }

  _ = access.walker(db, user, walker_id)
  book_of(db, user, ledger.accounts_behind(db, [walker_id]), walker_id)
}

// It has a line for each of the walker's pledges, which bills what's owed for it.
pub spec fn Book.is_true_to(self, db: State) -> Bool {
  @lines.map(line => line.pledge.id) == model.pledges_to(db, @walker_id)
    and (every line in @lines { line.is_true_to(db) })
    and @expected_laps == model.laps_of(db, @walker_id)
}

spec fn Line.is_true_to(self, db: State) -> Bool {
  saved = db.pledges.row(@pledge.id) else return false
  promises = model.promises_from(db, saved.sponsor_key)
  @bill.pledge_id == @pledge.id
    and @bill.is_true_to(db)
    and identical(@pledge.details.terms, saved.terms)
    and @earned == model.earned(model.promise_of(db, saved))
    and @cap == model.lowest_cap(promises)
    and @others.count == promises.size - 1
    and @earned + @others.earned == promises.sum(model.earned)
}

fn book_of(db: State, user: User, accounts: Map<Text, Account>, walker_id: Str) -> Book {
  proved require ledger.are_true_to(accounts, db)
  claim if succeeds { result.walker_id == walker_id and result.is_true_to(db) }
  claim if rules.is_linked(db) and access.may_see(db, user, walker_id) { succeeds }

  profile = Profile(access.walker(db, user, walker_id))
  ids = access.pledge_ids(db, user, walker_id)
  var lines = List<Line>()
  for done, id in ids {
    invariant lines.map(line => line.pledge.id) == ids[..done]
    invariant every line in lines { line.is_true_to(db) }

    lines.push(line_of(db, user, accounts, id))
  }

  Book {
    walker_id,
    profile,
    counted: db.counts.get(walker_id)?.laps,
    is_confirmed: db.is_confirmed(walker_id),
    expected_laps: ledger.expected_laps(db, walker_id),
    may_change: not access.is_closed(db, user, walker_id),
    lines,
  }
}

fn line_of(db: State, user: User, accounts: Map<Text, Account>, id: Str) -> Line {
  proved require ledger.are_true_to(accounts, db)
  claim if succeeds { result.pledge.id == id and result.is_true_to(db) }
  claim if rules.is_linked(db)
      and db.pledges.row(id) is some(saved)
      and access.may_see(db, user, saved.walker_id) {
    succeeds
  }

  (pledge, _) = access.pledge(db, user, id)
  account =
    accounts.get(pledge.sponsor_key) else panic("each of the walker's sponsors has an account")
  entry = account.entry(id)
  Line {
    pledge: pledges.written(db, user, id),
    earned: entry.promise.earned(),
    bill: billing.bill_of(account, id),
    credits: payments.credits_of(db, user, account, id),
    cap: account.cap,
    others: Others {
      count: account.entries.size - 1,
      names: names_beside(db, user, account, id),
      earned: account.earned() - entry.promise.earned(),
    },
    unconfirmed: account.unconfirmed(),
  }
}

fn names_beside(db: State, user: User, account: Account, pledge_id: Str) -> List<Text> {
  var names = List<Text>()
  for entry in account.entries {
    if entry.pledge_id == pledge_id or names.size == max_names { continue }
    if access.find_walker(db, user, entry.walker_id) is some(walker) { names.push(walker.name) }
  }

  names
}
