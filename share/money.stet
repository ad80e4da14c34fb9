// People type an Amount in dollars, and every figure is worked out in whole cents.

pub type Dollars = Decimal(2)
pub type Amount = Dollars where 0.01 <= it <= 10_000, "Enter an amount from $0.01 to $10,000."
pub type Goal = Dollars where 1 <= it <= 10_000_000, "Enter a goal from $1 to $10,000,000."
pub type Cents = Int

// Writes 123456 as $1,234.56.
pub fn dollars(cents: Cents) -> Text { "${Dollars.units(cents).text().with_commas()}" }

// Leaves out ".00", for a sentence or a chart.
pub fn short_dollars(cents: Cents) -> Text {
  if cents % 100 == 0 { "${(cents / 100).with_commas()}" } else { dollars(cents) }
}

expect dollars(123_456) == "$1,234.56" and dollars(5) == "$0.05" and dollars(0) == "$0.00"
expect short_dollars(120_000) == "$1,200" and short_dollars(250) == "$2.50"
