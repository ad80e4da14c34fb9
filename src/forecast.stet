// What each lap would bring in for one walker, if everyone else does as expected.
import server/backend { User }
import ../share/money { Cents }
import ../share/terms { Terms }
import ../share/walking { Laps, max_laps }
import ./access
import ./caps { Stake }
import ./ledger
import ./model
import ./state { Pledge, State }

// `total` is the walker's total after a lap. The lap adds to it in two ways: `raised` is what
// sponsors owe on top, and `moved` comes from other walkers' shares of a cap that's full.
pub data Lap { total: Cents = 0, raised: Cents = 0, moved: Cents = 0 }

// Has an item for every possible count, starting at 0.
export query by_lap(user: User, db: State, walker_id: Text) -> List<Lap> {
  claim if succeeds { result.size == max_laps + 1 }
  claim if succeeds {
    every number: Laps {
      result[number].is_true_to(db, model.pledges_to(db, walker_id), number)
    }
  }

  var laps = List.filled(max_laps + 1, Lap {})
  ids = access.pledge_ids(db, user, walker_id)
  for done, id in ids {
    invariant laps.size == max_laps + 1
    invariant every number: Laps { laps[number].is_true_to(db, ids[..done], number) }

    (pledge, _) = access.pledge(db, user, id)
    add_pledge(edit laps, db, id, pledge)
  }

  laps
}

// Whether it's what these pledges would come to after this many laps.
pub spec fn Lap.is_true_to(self, db: State, ids: [Text], number: Laps) -> Bool {
  @total == ids.sum(id => model.owed_if(db, id, number))
    and @raised == ids.sum(id => model.raised_by(db, id, number))
    and @moved == ids.sum(id => model.moved_by(db, id, number))
}

fn add_pledge(edit laps: List<Lap>, db: State, id: Str, pledge: Pledge) {
  proved require laps.size == max_laps + 1 and identical(db.pledges.row(id), some(pledge))
  claim laps.size == max_laps + 1
  claim every number: Laps { laps[number].has_added(old laps[number], db, id, number) }

  stake = stake_of(db, id, pledge)
  for number in 0..max_laps + 1 {
    invariant every n: Laps {
      if n < number {
        laps[n].has_added(old laps[n], db, id, n)
      } else {
        identical(laps[n], old laps[n])
      }
    }

    laps[number].add(lap_for(pledge.terms, stake, number))
  }
}

spec fn Lap.has_added(self, was: Lap, db: State, id: Str, number: Laps) -> Bool {
  @total == was.total + model.owed_if(db, id, number)
    and @raised == was.raised + model.raised_by(db, id, number)
    and @moved == was.moved + model.moved_by(db, id, number)
}

fn stake_of(db: State, id: Str, pledge: Pledge) -> Stake {
  proved require identical(db.pledges.row(id), some(pledge))
  spec promises = model.promises_from(db, pledge.sponsor_key)
  claim result.cap == model.lowest_cap(promises)
  claim result.earlier + result.later
    == promises.sum(model.earned) - model.earned(model.promise_of(db, pledge))
  claim model.pledges_from(db, pledge.sponsor_key).find_where(row => row.0 == id) is some(at)
    and result.earlier == promises[..at].sum(model.earned)
    and result.later == promises[at + 1..].sum(model.earned)

  ledger.account_of(db, pledge.sponsor_key).stake(id)
}

fn lap_for(terms: Terms, stake: Stake, number: Laps) -> Lap {
  (before, after) = (terms.earned(max(number - 1, 0)), terms.earned(number))
  total = stake.share(after)
  raised = stake.owed_in_all(after) - stake.owed_in_all(before)
  Lap { total, raised, moved: total - stake.share(before) - raised }
}

fn Lap.add(edit self, other: Lap) {
  @total += other.total
  @raised += other.raised
  @moved += other.moved
}
