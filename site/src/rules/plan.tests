import ./history { History }
import ./interview
import ./samples { at, fresh, person, round_trip }
import ./warnings { warnings }

// The legs leave at 16:00 and 17:40, and the seat changes hands between them.
const shared = Plan {
  legs: 2,
  departure: at(16),
  covers: [Cover { handover: Handover { standby: 0, leg: 1 } }],
}

fn day_with(history: History, reported: Int = 6 * 60) -> Day {
  round_trip(at(16), [person(1, reported: reported, legs_flown: 2, history: history)], standbys: [
    person(9, reported: at(12), history: history),
  ])
}

test "each person in a shared seat has their own report, end of duty and limit" {
  day = day_with(fresh)
  stints = shared.stints(day, 0)
  expect stints.map(
    it => (it.person.id, Int(it.person.reported), it.ends, it.must_finish(day.rules))
  ) == [(1, at(6), at(17, 15), at(18, 30)), (9, at(17, 10), at(19, 15), at(29, 10))]
}

test "both people in a shared seat are warned of" {
  expect warnings(day_with(History { ..fresh, rest: :unknown }), shared)
    == [:unknown_rest("Person 1"), :unknown_rest("Person 9")]
}

test "someone who hands over is asked only if their own legs could be too much" {
  expect interview.to_confirm(day_with(History {}, reported: at(7, 45)), shared).is_empty()
  expect interview.to_confirm(day_with(History {}, reported: at(7, 44)), shared)
      .map(it => it.person.id)
    == [1, 1]
}
