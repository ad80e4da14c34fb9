// Saved rows that are made by hand, for tests that start no server.
import server/private_rows { Private }
import ../../share/terms { Terms }
import ../../share/walking { Laps }
import ../state { Count, Part, Payment, Pledge, Slip, Sponsor, Stamp, State, Walker, organizers }
import ./requests { per_lap }

// Ann's Mia has 10 laps confirmed, and Bo's Sam has 30 that aren't. Gran gives each $1 a lap, up to
// $20, so Mia's share is $5.
pub fn sample() -> State {
  var db = State {}
  db.walkers.insert("mia", walker_of("ann"))
  db.walkers.insert("sam", walker_of("bo"))
  set_count(edit db, "mia", 10, true)
  set_count(edit db, "sam", 30, false)
  db.pledges.insert("for mia", pledge_to("mia"))
  db.pledges.insert("for sam", pledge_to("sam"))
  db
}

// The sample, with Sam's count confirmed too.
pub fn all_confirmed() -> State {
  var db = sample()
  set_count(edit db, "sam", 30, true)
  db
}

pub fn pledge_to(
  walker_id: Str,
  sponsor_key: Str = "gran",
  terms: Terms = per_lap(1.00, 20.00),
) -> Pledge {
  sponsor = sponsor_of(if walker_id == "sam" { "bo" } else { "ann" })
  Pledge { walker_id, sponsor_key, sponsor, terms }
}

pub fn sponsor_of(family: Str) -> Private<Sponsor> {
  Private(family, Sponsor { name: "A sponsor", contact: "" })
}

pub fn walker_of(
  family: Str,
  name: Str = "A child",
  class_name: Str = "3B",
  lap_goal: Int = 20,
) -> Private<Walker> {
  Private(family, Walker { name, class_name, lap_goal })
}

pub fn set_count(edit db: State, walker_id: Str, laps: Laps, is_confirmed: Bool) {
  db.counts.put(walker_id, Count { laps, is_confirmed, marshal_id: "max", revision: 1 })
}

pub fn stamp(user_id: Str) -> Stamp { Stamp { user_id, at: Moment.epoch() } }

// A payment for Mia that a family has recorded, and still holds.
pub fn held_by(family: Str, part: Part = 200) -> Payment {
  Payment {
    sponsor_key: "gran",
    amount: part,
    method: :cash,
    parts: Map.of([part], it => (Text("for mia"), it)),
    slip: Private(family, Slip { sponsor: Sponsor { name: "A sponsor", contact: "" }, note: none }),
    recorder_id: Text(family),
    recorded_at: Moment.epoch(),
    received: none,
    voided: none,
  }
}

pub fn taken_by(organizer: Str) -> Payment {
  Payment { ..held_by(organizers), recorder_id: Text(organizer), received: stamp(organizer) }
}
