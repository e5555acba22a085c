import ./clock { hour }
import ./history { Answer }
import ./rulebook { Band }
import ./samples { fresh, person }

fn limit_of(someone: Person, legs: Count = 1) -> Int { someone.limit(Rulebook {}, legs).length() }

test "the limit goes by the time of reporting, to the minute" {
  times = [
    4 * hour + 59,
    5 * hour,
    13 * hour + 59,
    14 * hour,
    19 * hour + 59,
    20 * hour,
    0,
    -5 * hour,
  ]
  expect times.map(time => limit_of(person(1, reported: time)) / hour)
    == [11, 13, 13, 12, 12, 11, 11, 12]
}

test "of two bands that start together, the stricter counts" {
  rules = Rulebook { evening: Band { starts: 5 * hour, limit: 9 * hour } }
  expect rules.base_limit(6 * hour) == 9 * hour
}

test "legs flown and legs to come both shorten the limit" {
  expect limit_of(person(1, legs_flown: 1), legs: 1) == 13 * hour
  expect limit_of(person(1, legs_flown: 2), legs: 1) == 12 * hour + 30
  expect limit_of(person(1, legs_flown: 2), legs: 3) == 11 * hour + 30
}

test "short rest costs a minute for a minute, up to two hours" {
  rests: [Answer] = [:known(720), :known(719), :known(600), :known(0), :unknown, :not_asked]
  expect rests.map(rest => 13 * hour - limit_of(person(1, history: History { ..fresh, rest })))
    == [0, 1, 120, 120, 120, 120]
}

test "a heavy week costs a minute for a minute, up to an hour" {
  weeks: [Answer] = [:known(2700), :known(2701), :known(3600), :unknown, :not_asked]
  expect weeks.map(week => 13 * hour - limit_of(person(1, history: History { ..fresh, week })))
    == [0, 1, 60, 60, 60]
}

fn obstacle(history: History) -> ExtensionObstacle? {
  person(1, history: history).obstacle_to_extension(Rulebook {})
}

expect obstacle(History { ..fresh, extensions: :known(1) }) is none
expect obstacle(History { ..fresh, extensions: :known(2) }) == :allowance_used(2)
expect obstacle(History { ..fresh, extensions: :unknown }) == :allowance_unknown
expect obstacle(History { ..fresh, rest: :known(719) }) == :short_rest
expect obstacle(History { ..fresh, rest: :unknown }) == :rest_unknown
