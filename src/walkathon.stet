// The walkathon itself, and how the whole school is doing.
import calls { Edit }
import time
import server/backend { Staff, User }
import ../share/money { Cents, Goal }
import ./ledger
import ./model
import ./state { State, Walkathon }

pub type Title = Text
  where not it.is_blank() and it.char_count() <= 80, "Enter a name of up to 80 characters."

pub data Poster { name: Title, day: time.Date?, goal: Goal? }

// `pledged` is an estimate until every count is confirmed.
pub data Totals {
  walkers: Int,
  laps: Int,
  sponsors: Int,
  pledged: Cents,
  collected: Cents,
  is_final: Bool,
}

fn Poster.new(saved: Walkathon) -> Poster {
  Poster { name: saved.name, day: saved.day, goal: saved.goal }
}

export query poster(_user: User?, db: State) -> Poster by anyone { Poster(db.walkathon) }

export mutation update(_: Staff, edit db: State, change: Edit<Poster>) -> Poster {
  Poster { name, day, goal } = change.over(Poster(db.walkathon))
  db.walkathon = Walkathon { name, day, goal }
  Poster(db.walkathon)
}

// This doesn't read the user, so it runs once for all the pages that follow it.
export query totals(_user: User, db: State) -> Totals {
  claim if succeeds {
    result.pledged == db.pledges.entries().sum(row => model.owed_for(db, row.0))
  }

  claim if succeeds {
    result.collected == db.pledges.entries().sum(row => model.paid_for(db, row.0))
  }

  accounts = ledger.all_accounts(db)
  Totals {
    walkers: db.walkers.size(),
    laps: db.counts.all().values().sum(count => Int(count.laps)),
    sponsors: accounts.size,
    pledged: accounts.sum(it => it.owed()),
    collected: accounts.sum(it => it.paid()),
    is_final: not accounts.is_empty() and accounts.all(it => it.unconfirmed() == 0),
  }
}
