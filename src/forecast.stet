// What each lap would bring in for one walker, if everyone else does as expected.
import server/backend { User }
import ../share/money { Cents }
import ../share/terms { Terms }
import ../share/walking { Laps, max_laps }
import ./access
import ./caps { Stake }
import ./ledger
import ./state { State }

// `total` is the walker's total after a lap. The lap adds to it in two ways: `raised` is what
// sponsors owe on top, and `moved` comes from other walkers' shares of a cap that's full.
pub data Lap { total: Cents = 0, raised: Cents = 0, moved: Cents = 0 }

// Has an item for every possible count, starting at 0.
export query by_lap(user: User, db: State, walker_id: Text) -> List<Lap> {
  var laps = List.filled(max_laps + 1, Lap {})
  for id in access.pledge_ids(db, user, walker_id) {
    (pledge, _) = access.pledge(db, user, id)
    stake = ledger.account_of(db, pledge.sponsor_key).stake(id)
    for number in 0..=max_laps { laps[number].add(lap_for(pledge.terms, stake, number)) }
  }

  laps
}

fn lap_for(terms: Terms, stake: Stake, number: Laps) -> Lap {
  (before, after) = (terms.earned(max(number - 1, 0)), terms.earned(number))
  total = stake.share(after)
  raised = stake.owed_in_all(after) - stake.owed_in_all(before)
  Lap { total, raised, moved: total - stake.share(before) - raised }
}

fn Lap.add(edit self, other: Lap) {
  @total += other.total
  @raised += other.raised
  @moved += other.moved
}
