// Divides what one sponsor owes, or pays, among the walkers whom they back.
import ../share/money { Cents }
import ../share/terms { Terms }
import ../share/walking { Laps }
import ./model

// One of a sponsor's promises, and how far its walker went.
pub data Promise { terms: Terms, laps: Laps }

pub fn Promise.earned(self) -> Size {
  claim result == model.earned(self)

  @terms.earned(@laps)
}

pub fn total_earned(promises: [Promise]) -> Cents {
  claim result == promises.sum(model.earned)

  promises.sum(it => it.earned())
}

// A sponsor has one cap. If their walkers wrote down different ones, it's the lowest.
pub fn cap_of(promises: [Promise]) -> Size? {
  claim result == model.lowest_cap(promises)

  promises.filter_map(it => it.terms.cap()).min().map(cents => Size(cents))
}

// All that one promise's share depends on, besides what it earns itself: the sponsor's cap, and
// what their earlier and later promises earn.
pub data Stake { cap: Size?, earlier: Size, later: Size }

pub fn stake_of(promises: [Promise], at: Size) -> Stake {
  require at < promises.size
  claim result.cap == model.lowest_cap(promises)
  claim result.earlier == promises[..at].sum(model.earned)
  claim result.later == promises[at + 1..].sum(model.earned)

  Stake {
    cap: cap_of(promises),
    earlier: total_earned(promises[..at]),
    later: total_earned(promises[at + 1..]),
  }
}

// What the sponsor owes to all of their walkers, if this promise earns `earned`.
pub fn Stake.owed_in_all(self, earned: Size) -> Cents {
  spec all_earned = @earlier + earned + @later
  claim result == min(all_earned, @cap else all_earned)

  total: Cents = @earlier + earned + @later
  min(total, @cap else total)
}

pub fn Stake.share(self, earned: Size) -> Cents {
  claim result == model.portion(@cap, @earlier, earned, @later)

  (owed, total) = (@owed_in_all(earned), @earlier + earned + @later)
  mark(@earlier + earned, owed, total) - mark(@earlier, owed, total)
}

// Picture the promises end to end on a tape, which shrinks from `total` cents long to `owed`. This
// gives where a mark on it ends up. Rounding the marks between promises, and not their lengths,
// means that no cent is lost or made up.
fn mark(position: Cents, owed: Cents, total: Cents) -> Cents {
  require 0 <= position <= total and 0 <= owed <= total
  claim if total == 0 { result == 0 } else { 0 <= owed * position - result * total < total }

  if total == 0 { 0 } else { Int(i128(owed) * position / total) }
}

// What the sponsor owes for each of their promises.
pub fn shares(promises: [Promise]) -> List<Cents> {
  spec all_earned = total_earned(promises)
  claim result.size == promises.size

  // The sponsor owes what was earned, or else their whole cap.
  claim result.sum() == min(all_earned, cap_of(promises) else all_earned)

  // Each share is less than a cent from its exact proportion.
  claim every i in 0..promises.size {
    is_in_proportion(result[i], result.sum(), promises[i].earned(), all_earned)
  }

  // No sponsor is asked for more than a cap that they named to any walker.
  claim every promise in promises {
    if promise.terms.cap() is some(stated) { result.sum() <= stated }
  }

  // No walker gets more than they earned, or has to pay.
  claim every i in 0..promises.size { 0 <= result[i] <= promises[i].earned() }

  // This settles where the odd cents go, which the chart and rule 3 depend on.
  claim every i in 0..promises.size { result[i] == model.share(promises, i) }

  total = total_earned(promises)
  divide(min(total, cap_of(promises) else total), promises.map(it => Int(it.earned())))
}

// Divides `amount` in proportion to `sizes`, carrying fractions of a cent on to the later ones.
pub fn divide(amount: Cents, sizes: [Cents]) -> List<Cents> {
  require 0 <= amount <= sizes.sum() and sizes.all(size => size >= 0)
  claim result.size == sizes.size and result.sum() == amount
  claim every i in 0..sizes.size { is_in_proportion(result[i], amount, sizes[i], sizes.sum()) }
  claim every i in 0..sizes.size { 0 <= result[i] <= sizes[i] }
  claim every i in 0..sizes.size { result[i] == model.part(amount, sizes, i) }

  total: Cents = sizes.sum()
  var divided = List<Cents>(), start = 0
  for at, size in sizes {
    invariant start == sizes[..at].sum() and 0 <= start <= total
    invariant divided.size == at and divided.sum() == mark(start, amount, total)
    invariant every i in 0..at { is_in_proportion(divided[i], amount, sizes[i], total) }
    invariant every i in 0..at { 0 <= divided[i] <= sizes[i] }
    invariant every i in 0..at { divided[i] == model.part(amount, sizes, i) }

    end = start + size
    proof gap_is_fair(start, end, amount, total)
    divided.push(mark(end, amount, total) - mark(start, amount, total))
    start = end
  }

  divided
}

proof fn gap_is_fair(start: Cents, end: Cents, owed: Cents, total: Cents) {
  require 0 <= start <= end <= total and 0 <= owed <= total

  spec gap = mark(end, owed, total) - mark(start, owed, total)
  claim is_in_proportion(gap, owed, end - start, total)
  claim 0 <= gap <= end - start
}

spec fn is_in_proportion(share: Int, owed: Int, earned: Int, total: Int) -> Bool {
  total == 0 or -total < share * total - owed * earned < total
}
