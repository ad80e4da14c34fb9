// What can be said about a payment. A form shows the message that follows each `where`.
import ./money { Cents, Dollars }

pub const max_gift: Cents = 1_000_000

// The most that can be paid depends on what's left.
pub type PaidAmount = Dollars where it >= 0.01, "Enter an amount of at least $0.01."

pub type Method = cash | check | other

pub table Method.label(self) -> Str {
  :cash  => "Cash"
  :check => "Check"
  :other => "Other"
}

pub type Note = Text where it.char_count() <= 60, "Enter a note of up to 60 characters."
