// What can be said about a payment. A form shows the message that follows each `where`.
import ./money { Cents }

pub const max_gift: Cents = 1_000_000

pub type Method = cash | check | other

pub table Method.label(self) -> Str {
  :cash  => "Cash"
  :check => "Check"
  :other => "Other"
}

pub type Note = Text where it.char_count() <= 60, "Enter a note of up to 60 characters."
