fn flight(number: Int) -> Sheet { Sheet { ..Example.fog.sheet(), flight: "{number}" } }

test "an example or a new flight that's untouched doesn't take up room" {
  left_running = timekeeping.as_of(Sheet { ..examples.blank(600), running_from: 0 }, 5)
  untouched = each(Example.past_midnight.sheet(), examples.blank(600), left_running)
  expect put_aside([flight(1)], untouched, flight(2)) == [flight(1)]
}

test "a flight that's brought back leaves the shelf, and a full shelf loses just its oldest" {
  full = List.filled_by(10, number => flight(number))
  expect put_aside(full, flight(10), flight(3)) == [flight(10)] + full[..3] + full[4..]
  expect put_aside(full, flight(10), flight(11)) == [flight(10)] + full[..9]
}
