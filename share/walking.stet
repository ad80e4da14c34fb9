// What a walker's details and laps may be. A form shows the message that follows each `where`.

pub const max_laps = 300

pub type Laps = Int where 0 <= it <= max_laps, "Enter from 0 to 300 laps."
pub type LapGoal = Int where 1 <= it <= max_laps, "Choose a goal of 1 to 300 laps."

pub type WalkerName = Text
  where not it.is_blank() and it.char_count() <= 60, "Enter a name of up to 60 characters."

pub type ClassName = Text
  where not it.is_blank() and it.char_count() <= 30, "Enter a class of up to 30 characters."
