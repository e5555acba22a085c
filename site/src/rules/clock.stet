// Times and lengths of time, all in whole minutes, and how they're written and read.

pub const hour = 60
pub const full_day = 24 * hour
pub const full_week = 7 * full_day

// What a 24-hour clock shows, as minutes after midnight.
pub type TimeOfDay = Int where 0 <= it < full_day

// A length of time. Nothing that the page asks about is longer than a week.
pub type Minutes = Int where 0 <= it <= full_week

// A time counts from the midnight that began today. So yesterday's are negative, and a duty that
// crosses midnight needs no special case. The range holds however long a flight is left.
pub type Time = Int where -(1 << 38) <= it <= 1 << 38

// What the device's clock says, in minutes since 1970. The range holds any Moment.
pub type DeviceMinute = Int where -(1 << 34) <= it <= 1 << 34

// How many minutes a flight's clock has run. It goes down if the device's clock is set back.
pub type Elapsed = Int where -(1 << 36) <= it <= 1 << 36

pub fn time_of_day(time: Int) -> TimeOfDay {
  claim (time - result) % (24 * 60) == 0

  time.floor_mod(full_day)
}

// The last time that the clock showed `shown`, which may be `now` itself.
pub fn last_time(shown: TimeOfDay, now: Time) -> Time {
  claim time_of_day(result) == shown and now - full_day < result <= now

  now - time_of_day(now - shown)
}

// The time within twelve hours of `now` at which the clock shows `shown`.
pub fn nearest_time(shown: TimeOfDay, now: Time) -> Time {
  claim time_of_day(result) == shown and now - 12 * hour < result <= now + 12 * hour

  last = last_time(shown, now)
  if now - last < 12 * hour { last } else { last + full_day }
}

// Gives "06:05", whichever day the time is on.
pub fn digits(time: Int) -> Text {
  shown = time_of_day(time)
  "{(shown / hour).zero_pad(2)}:{(shown % hour).zero_pad(2)}"
}

// Names the day of a time, unless that's today.
pub fn other_day(time: Int) -> Text? {
  match time.floor_div(full_day) {
    0 => none
    1 => "tomorrow"
    -1 => "yesterday"
    days if days > 0 => "in {days} days"
    days => "{-days} days ago"
  }
}

// Gives "06:05", or "00:40 tomorrow".
pub fn time_text(time: Int) -> Text {
  if other_day(time) is some(day) { "{digits(time)} {day}" } else { digits(time) }
}

// Gives "45 min", "13 h" or "1 h 30 min".
pub fn length_text(length: Int) -> Text {
  sign = if length < 0 { "−" } else { "" }
  match (length.abs() / hour, length.abs() % hour) {
    (0, minutes) => "{sign}{minutes} min"
    (hours, 0) => "{sign}{hours} h"
    (hours, minutes) => "{sign}{hours} h {minutes} min"
  }
}

// Reads "06:05", "6:05", "6.05" or "0605".
pub fn read_time(typed: Str) -> TimeOfDay? {
  text = typed.trim().replace(".", ":")
  if text.has(':') { return TimeOfDay.of(try read_with_colon(text)) }
  if text.size < 3 or text.size > 4 { return none }
  number = try read_number(text)
  TimeOfDay.of(try join(number / 100, number % 100))
}

// What a number means when it's typed with no unit.
pub type Unit = hours | minutes

// Whether this is a plain number that mightn't be meant as minutes. "4" may well be four hours, and
// "130" may be 1:30.
pub fn needs_unit(typed: Str, bare_unit: Unit) -> Bool {
  text = typed.trim()
  if bare_unit != :minutes or text.is_empty() or not text.bytes.all(it => it.is_digit()) {
    return false
  }

  text.size > 2 or read_number(text) is some(1..=12)
}

// Reads "10:30", "10h30", "10 h 30 min", "10 h", "45 min", or a number of `bare_unit`.
pub fn read_length(typed: Str, bare_unit: Unit) -> Minutes? {
  if needs_unit(typed, bare_unit) { return none }
  text = typed.trim().lower_ascii()
  if text.has(':') { return Minutes.of(try read_with_colon(text)) }
  if text.cut('h') is (hours, some(rest)) {
    minutes = if rest.is_blank() { 0 } else { try read_minutes(rest) }
    return Minutes.of(try join(try read_number(hours), minutes))
  }

  if bare_unit == :minutes or text.has('m') { return Minutes.of(try read_minutes(text)) }

  // Someone who types "130" more likely means 1:30 than 130 hours, so that isn't guessed at.
  if text.size > 2 { return none }
  Minutes.of(try join(try read_number(text), 0))
}

fn read_with_colon(text: Str) -> Int? {
  (hours, some(minutes)) = text.cut(':') else return none
  if minutes.size != 2 { return none }
  join(try read_number(hours), try read_number(minutes))
}

fn read_minutes(text: Str) -> Int? {
  read_number(text.strip_suffix("min") else text.strip_suffix("m") else text)
}

// Five digits hold any number of minutes in a week.
fn read_number(text: Str) -> Int? {
  if text.trim().size > 5 { return none }
  text.trim().parse_digits(10)
}

fn join(hours: Int, minutes: Int) -> Int? {
  if minutes < hour { hours * hour + minutes } else { none }
}
