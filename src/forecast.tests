import ./caps { Promise }

// Divides the sponsor's cap afresh, as if the walker at `at` had gone this far.
fn shares_if(promises: [Promise], at: Size, laps: Laps) -> List<Cents> {
  caps.shares(List.filled_by(promises.size, i => Promise {
    ..promises[i],
    laps: if i == at { laps } else { promises[i].laps },
  }))
}

test "a lap's forecast is what walking it would really change" (
  earlier: List<Promise>,
  own: Promise,
  later: List<Promise>,
) {
  (promises, at) = (earlier + [own] + later, earlier.size)
  (before, after) = (shares_if(promises, at, max(own.laps - 1, 0)), caps.shares(promises))
  lap = lap_for(own.terms, caps.stake_of(promises, at), own.laps)
  expect lap.total == after[at]
  expect lap.raised == after.sum() - before.sum()
  expect lap.moved == (before.sum() - before[at]) - (after.sum() - after[at])
  expect lap.raised >= 0 and lap.moved >= 0
}
