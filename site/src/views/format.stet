// The kinds of number that a person types, and how each is shown, read and explained.
import ../rules/clock { Minutes, Unit, full_week, length_text }
import ../rules/rulebook { max_count }

pub type Format = time | count | length(bare_unit: Unit, least: Minutes, most: Minutes)

pub const in_hours: Format = :length(:hours, 0, full_week)
pub const in_minutes: Format = :length(:minutes, 0, full_week)

pub fn Format.show(self, value: Int) -> Text {
  match self {
    :time => clock.digits(value)
    :count => "{value}"
    :length(_, _, _) => length_text(value)
  }
}

pub fn Format.read(self, typed: Str) -> Int? {
  (value, least, most): (Int, Int, Int) = match self {
    :time => return Int(try clock.read_time(typed))
    :count => (try typed.trim().to_int(), 0, max_count)
    :length(unit, low, high) => (try clock.read_length(typed, unit), low, high)
  }

  if least <= value <= most { value } else { none }
}

// What to say when the text can't be read.
pub fn Format.help(self, typed: Str) -> Text {
  match self {
    :time => "Enter a 24-hour time, such as 06:45."
    :count => "Enter a whole number from 0 to {max_count}."
    :length(unit, _, _) if clock.needs_unit(typed, unit) =>
      "Give a unit, “h” or “min”, as in 1 h 30 min."
    :length(unit, least, most) => {
      example = if unit == :hours { "10:30" } else { "1:15" }
      "Enter a length such as {example}, from {length_text(least)} to {length_text(most)}."
    }
  }
}
