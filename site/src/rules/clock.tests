expect time_text(6 * 60 + 5) == "06:05"
expect time_text(24 * 60) == "00:00 tomorrow"
expect time_text(-1) == "23:59 yesterday"
expect time_text(-25 * 60) == "23:00 2 days ago"
expect time_text(49 * 60) == "01:00 in 2 days"

expect [0, 45, 60, 90, -90].map(length_text)
  == ["0 min", "45 min", "1 h", "1 h 30 min", "−1 h 30 min"]

test "a time can be typed in the usual ways" {
  expect read_time(each("06:05", "6:05", "6.05", "0605", "605", " 06:05 ")) == 365
}

test "what isn't a time is refused" {
  expect read_time(each("", "6", "24:00", "06:60", "6:5", "-1:00", "2460", "6:05 pm")) is none
}

test "a length can be typed in the usual ways" {
  typed = each("10:30", "10h30", "10 H 30 min", "10h 30m", "630 min")
  expect read_length(typed, each(Unit.hours, Unit.minutes)) == 630
}

expect read_length("9", :hours) == 540
expect read_length(" 45 ", :minutes) == 45
expect read_length(" 9 ", :minutes) is none

test "a length that could mean two things is refused" {
  expect read_length(each("", "h", "1 30", "130", "10.5", "-3", "1h75", "169 h"), :hours) is none
}

// Someone may mean as many hours as a flight can be delayed, or leave the colon out of a length.
test "a number with no unit is read as minutes just when it can't be meant another way" {
  for width in 1..=5 {
    for number in 0..10.pow(width) {
      typed = number.zero_pad(width)
      may_be_hours = 1 <= number <= 12
      may_lack_a_colon = width >= 3
      read = read_length(typed, :minutes).map(minutes => Int(minutes))
      expect (typed, read) == (typed, if may_be_hours or may_lack_a_colon { none } else { number })
    }
  }
}

test "a length with a unit is read, however few minutes it is" (length: Minutes, unit: Unit) {
  expect read_length("{length}{each("m", " min")}", unit) == length
}

test "whatever is written reads back" (time: TimeOfDay, length: Minutes, unit: Unit) {
  expect read_time(digits(time)) == time
  expect read_length(length_text(length), unit) == length
}

test "nothing that's typed causes a panic" (typed: Text, unit: Unit) {
  _ = read_time(typed)
  _ = read_length(typed, unit)
}
