import ./helpers/rows { held_by, sample, taken_by }

test "a mark keeps its amount, time and name, and is received if it's another account's" {
  (at, marker_id) = (Moment.epoch() + 5h, each<Text?>("ann", "olga", none))
  expected = if marker_id == "olga" {
    Payment { ..taken_by("olga"), received: Stamp { user_id: "olga", at } }
  } else {
    held_by("ann")
  }

  expect payment_for(sample(), "for mia", OldMark { amount: 200, at, marker_id })
    == Payment { ..expected, method: :other, recorder_id: marker_id, recorded_at: at }
}
