import ../share/money { Amount }
import ./helpers/requests { per_lap }

fn walked(laps: Laps, terms: Terms) -> Promise { Promise { terms, laps } }

test "up to the cap, each walker gets what they earned" {
  cap: Amount? = each(none, some(38.00), some(100.00))
  expect shares([walked(12, per_lap(1.50, cap)), walked(0, :flat(20.00))]) == [1800, 2000]
}

test "a cap is divided by what each earned, and not by their laps" {
  expect shares([walked(10, per_lap(6.00, 50.00)), walked(20, per_lap(1.00))]) == [3750, 1250]
}

test "a cap covers the sponsor's flat sums too" {
  expect shares([walked(15, per_lap(1.00, 30.00)), walked(3, :flat(25.00))]) == [1125, 1875]
}

test "the lowest of two caps holds, whichever came first" {
  (low, high) = (walked(30, per_lap(1.00, 20.00)), walked(30, per_lap(1.00, 50.00)))
  expect shares([low, high]) == [1000, 1000] and shares([high, low]) == [1000, 1000]
}

test "when walkers tie, the odd cent goes to the last" {
  tied = walked(10, per_lap(1.00, 10.00))
  expect shares([tied, tied, tied]) == [333, 333, 334]
}

test "a walker who earned nothing gets none of the cap, which still holds" {
  expect shares([walked(9, per_lap(1.00)), walked(0, per_lap(1.00, 0.01))]) == [1, 0]
  expect shares([walked(0, per_lap(1.00, 5.00))]) == [0] and shares([]).is_empty()
}

test "a sponsor can promise the most that's allowed to every child in a large school" {
  promises = List.filled(2_000, walked(300, per_lap(10_000.00, 10_000.00)))
  expect shares(promises).all(share => share == 500)
}

test "a promise's stake gives the same share as dividing the whole" (promises: List<Promise>) {
  for at, share in shares(promises) {
    expect stake_of(promises, at).share(promises[at].earned()) == share
  }
}

test "any amount is divided as a cap is" {
  expect divide(2500, [2200, 800, 2000]) == [1100, 400, 1000]
  expect divide(1000, [3200, 800, 2000]) == [533, 133, 334]
  expect divide(1, [2667, 667, 1666, 0]) == [0, 0, 1, 0]
}
