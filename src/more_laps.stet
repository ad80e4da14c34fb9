// Proves rule 3, and that the chart keeps its word, by calling the real exports one after another.
// Nothing calls this code.
import calls { Seen }
import server/backend { User }
import ../share/money { Cents }
import ../share/walking { Laps }
import ./books
import ./forecast
import ./laps
import ./laps { Tally, TapId }
import ./model {
  laps_of, owed_for, owed_if, pledges_from, pledges_to, promises_from, total_for, total_if,
}
import ./rules
import ./state { State }

pub fn another_lap_never_lowers_a_total(
  edit db: State,
  family: User,
  marshal: User,
  walker_id: Text,
  tap_id: TapId,
) -> Bool {
  proved require rules.is_linked(db)
  claim if succeeds { result }

  spec before = db
  old_total = billed(db, family, walker_id)
  _ = laps.add_one(marshal, edit db, walker_id, tap_id)
  proof more_laps_never_cost(before, db, walker_id)
  old_total <= billed(db, family, walker_id)
}

pub fn the_chart_shows_what_will_be_billed(
  edit db: State,
  family: User,
  marshal: User,
  seen: Seen<Tally>,
  walked: Laps,
) -> Bool {
  proved require rules.is_linked(db)
  claim if succeeds { result }

  spec before = db
  walker_id = seen.value.walker_id
  chart = forecast.by_lap(family, db, walker_id)
  laps.enter(marshal, edit db, seen, walked, is_final: true)
  proof total_follows_laps(before, db, walker_id)
  chart[walked].total == billed(db, family, walker_id)
}

// The sum of the walker's collection list.
fn billed(db: State, user: User, walker_id: Text) -> Cents {
  claim if succeeds { result == total_for(db, walker_id) }

  books.one(user, db, walker_id).lines.sum(line => line.bill.amount)
}

spec fn only_laps_differ(before: State, after: State, walker_id: Str) -> Bool {
  identical(before.pledges, after.pledges) and every other: Text {
    other == walker_id or laps_of(before, other) == laps_of(after, other)
  }
}

// This covers any two counts, whether they're confirmed or not.
pub proof fn more_laps_never_cost(before: State, after: State, walker_id: Text) {
  require rules.is_linked(before) and only_laps_differ(before, after, walker_id)
  require laps_of(before, walker_id) <= laps_of(after, walker_id)
  claim total_for(before, walker_id) <= total_for(after, walker_id)

  // Both totals are points on the same chart, which never falls.
  total_follows_laps(before, after, walker_id)
  total_follows_laps(before, before, walker_id)
  model.total_grows(before, walker_id, laps_of(before, walker_id), laps_of(after, walker_id))
}

proof fn total_follows_laps(before: State, after: State, walker_id: Text) {
  require rules.is_linked(before) and only_laps_differ(before, after, walker_id)

  spec walked = laps_of(after, walker_id)
  claim total_for(after, walker_id) == total_if(before, walker_id, walked)

  ids = pledges_to(before, walker_id)
  prove every id in ids { owed_for(after, id) == owed_if(before, id, walked) } by {
    share_follows_laps(before, after, walker_id, id)
  }

  sum_same(ids, id => owed_for(after, id), id => owed_if(before, id, walked))
}

// By rule 11, the sponsor's other pledges are to other walkers, so they earn what they did.
proof fn share_follows_laps(before: State, after: State, walker_id: Text, id: Text) {
  require rules.is_linked(before) and only_laps_differ(before, after, walker_id)
  require before.pledges.row(id)?.walker_id == walker_id
  claim owed_for(after, id) == owed_if(before, id, laps_of(after, walker_id))

  pledge = before.pledges.row(id) else return
  rows = pledges_from(before, pledge.sponsor_key)
  at = rows.find_where(row => row.0 == id) else return
  (was, now) = (promises_from(before, pledge.sponsor_key), promises_from(after, pledge.sponsor_key))
  prove every i in 0..rows.size { i == at or rows[i].1.walker_id != walker_id }
  prove every i in 0..rows.size { i == at or identical(was[i], now[i]) }
  prove identical(was[..at], now[..at])
  prove identical(was[at + 1..], now[at + 1..])
  prove model.lowest_cap(was) == model.lowest_cap(now)
}
