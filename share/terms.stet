// What a sponsor promises one walker.
import ./money { Amount, Cents, short_dollars }
import ./walking { Laps }

pub const max_pledges = 200  // for one walker

// The cap is the most that the sponsor will give in all, to every walker whom they back.
pub data PerLap { rate: Amount, cap: Amount? = none }

pub type Terms = per_lap(PerLap) | flat(Amount)

// What the promise comes to before any cap.
pub fn Terms.earned(self, laps: Laps) -> Cents {
  claim if self is :flat(sum) { result == sum.units }
  claim if self is :per_lap(deal) { result == laps * deal.rate.units }

  match self {
    :per_lap(per_lap) => per_lap.rate.units * laps
    :flat(amount) => amount.units
  }
}

pub fn Terms.cap(self) -> Cents? {
  claim if self is :per_lap(deal) and deal.cap is some(limit) {
    result == some(limit.units)
  } else {
    result is none
  }

  match self {
    :per_lap(per_lap) => per_lap.cap?.units
    :flat(_) => none
  }
}

pub fn Terms.describe(self) -> Text {
  limit: Text = if @cap() is some(cap) { ", up to {short_dollars(cap)}" } else { "" }
  match self {
    :per_lap(per_lap) => "{short_dollars(per_lap.rate.units)} a lap{limit}"
    :flat(amount) => "{short_dollars(amount.units)} flat"
  }
}
