import ./history { History }
import ./samples { at, fresh, person, round_trip }

test "the latest departure leaves room for every leg, the turnaround and the wrap-up" {
  day = round_trip(at(15), [person(1)])
  expect day.latest() == at(15, 45)
  expect day.latest_for(day.crew[0], 1) == at(17, 45)
}

test "the most restricted person isn't always the first to have reported" {
  tired = person(2, reported: at(7), legs_flown: 1, history: History { ..fresh, rest: :known(679) })
  day = round_trip(at(15), [person(1), tired, person(3, reported: at(8))])
  expect day.most_restricted().id == 2
  expect day.latest() == at(15, 34)
}

test "a duty that began yesterday runs on through midnight" {
  expect round_trip(at(1), [person(1, reported: at(-3))]).latest() == at(4, 45)
}
