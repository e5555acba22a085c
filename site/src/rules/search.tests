import ./airport { Airport }
import ./duty { Role }
import ./history { History }
import ./samples { at, fresh, person, round_trip }

const spent = History { ..fresh, extensions: :known(2) }

const as_rostered = Cover {}

fn extended(extension: Int) -> Cover { Cover { extension } }

fn replaced(standby: Size, leg: Count = 0, extension: Int = 0) -> Cover {
  Cover { extension, handover: Handover { standby, leg } }
}

fn plan(legs: Count, departure: Int, covers: List<Cover>) -> Plan {
  Plan { legs, departure, covers }
}

test "a crew goes ahead up to its latest departure, and is extended from the next minute" {
  expect recommend(round_trip(at(15, 45), [person(1)])) == plan(2, at(15, 45), [as_rostered])
  expect recommend(round_trip(at(15, 46), [person(1)])) == plan(2, at(15, 46), [extended(1)])
  expect recommend(round_trip(at(16, 45), [person(1)])) == plan(2, at(16, 45), [extended(60)])
}

// Someone who reported at 15:00 has 12 h, and so may leave until 23:45.
test "an extension is offered past midnight, to any role" {
  crew: List<Person> = [
    person(1, role: each(Role.captain, Role.first_officer, Role.cabin_crew), reported: at(15)),
  ]
  expect recommend(round_trip(at(24, 7), crew)) == plan(2, at(24, 7), [extended(22)])
}

test "past the longest extension a leg is dropped, and at last nothing can be flown" {
  expect recommend(round_trip(at(16, 46), [person(1)])) == plan(1, at(16, 46), [as_rostered])
  expect recommend(round_trip(at(18, 45), [person(1)])) == plan(1, at(18, 45), [extended(60)])
  expect recommend(round_trip(at(18, 46), [person(1)])) is none
}

test "someone with no allowance left is replaced by a standby of their own role" {
  standbys: List<Person> = [
    person(8, role: :cabin_crew, reported: at(15)),
    person(9, reported: at(15)),
  ]
  day = round_trip(at(16), [person(1, history: spent)], standbys: standbys)
  expect recommend(day) == plan(2, at(16), [replaced(1)])
}

test "of several standbys who could make the same departure, the first in the list is called" {
  standbys: List<Person> = [
    person(7, reported: at(15, 31)),
    person(8, reported: at(15, 30)),
    person(9, reported: at(15)),
  ]
  day = round_trip(at(16), [person(1, history: spent)], standbys: standbys)
  expect recommend(day) == plan(2, at(16), [replaced(1)])
}

test "the only standby goes to the person who can't be extended" {
  day = round_trip(at(16), [person(1), person(2, history: spent)], standbys: [
    person(9, reported: at(15)),
  ])
  expect recommend(day) == plan(2, at(16), [extended(15), replaced(0)])
}

test "a flight is held for a standby, but not for too long" {
  crew: List<Person> = [person(1, history: spent)]
  expect recommend(round_trip(at(16), crew, standbys: [person(9, reported: at(17))]))
    == plan(2, at(17, 30), [replaced(0)])
  expect recommend(round_trip(at(16), crew, standbys: [person(9, reported: at(17, 1))]))
    == plan(1, at(16), [as_rostered])
}

test "waiting for a standby counts against the rest of the crew" {
  crew: List<Person> = [person(1, history: spent), person(2, role: :cabin_crew, reported: at(7))]
  expect recommend(round_trip(at(16), crew, standbys: [person(9, reported: at(16, 30))]))
    == plan(2, at(17), [replaced(0), extended(15)])
}

test "the rulebook says whether a standby or a dropped leg is the last resort" {
  var day = round_trip(at(17), [person(1)], standbys: [person(9, reported: at(16))])
  expect recommend(day)?.kind(day) == :call_standby
  day.rules.last_resort = :call_standby
  expect recommend(day)?.kind(day) == :drop_legs
}

// The legs take 12 h with the wrap-up, which is too much for the night's 11 h.
test "a flight is held for a standby to report in a longer band, but not for too long" {
  var day = round_trip(at(4), [person(1, reported: at(-1))], standbys: [person(9, reported: at(1))])
  day.legs[1].flying = 605
  expect recommend(day) == plan(2, at(5, 30), [replaced(0)])
  day.expected -= 1
  expect recommend(day) == plan(1, at(3, 59), [as_rostered])
}

// Persons 1 and 2 are over already. Person 3 has 15 minutes in hand, and can't be extended.
test "a standby is offered even if the wait for them takes up another" {
  crew: List<Person> = [
    person(1),
    person(2, role: :cabin_crew),
    person(3, role: :cabin_crew, reported: at(6, 30), history: spent),
  ]
  standbys: List<Person> = [
    person(8, reported: at(16)),
    person(9, role: :cabin_crew, reported: at(16)),
  ]
  expect best_of_kind(round_trip(at(16), crew, standbys: standbys), :call_standby)
    == plan(2, at(16, 30), [replaced(0), extended(45), replaced(1)])
}

// Four legs of an hour to and from MAD, which leave at 14:00, 15:40, 17:20 and 19:00. So a duty can
// end at 15:15, 16:55, 18:35 or 20:15, and the third and fourth legs each cut the limit by 30 min.
fn two_round_trips(crew: List<Person>, standbys: List<Person>) -> Day {
  var day = Day { ..round_trip(at(14), crew, standbys: standbys), base: Airport("OPO") }
  day.legs[1].flying = 60
  day.legs += copy day.legs
  day
}

fn waiting_at(airport: Str, id: Int, ready: Int) -> Person {
  Person { ..person(id, reported: ready), airport: Airport(airport) }
}

test "whoever can take over soonest is called, at their earliest leg, and then by the list" {
  day = two_round_trips(
    [person(1, history: spent)],
    [
      waiting_at("", 7, at(14)),
      waiting_at("MAD", 8, at(15, 10)),
      waiting_at("MAD", 9, at(13)),
    ],
  )
  expect recommend(day) == plan(4, at(14), [replaced(1, leg: 1)])
}

// Person 2 is out of hours at 16:00, and so can fly only the first leg.
test "the later standby goes to whoever can wait for them" {
  crew: List<Person> = [person(1, history: spent), person(2, reported: at(5), history: spent)]
  var day = two_round_trips(crew, [waiting_at("MAD", 8, at(13)), waiting_at("OPO", 9, at(16))])
  day.crew[1].history.rest = :unknown
  expect recommend(day) == plan(4, at(14), [replaced(1, leg: 2), replaced(0, leg: 1)])
  day.crew[0] = Person { ..day.crew[1], id: 1 }
  expect recommend(day) == plan(1, at(14), [as_rostered, as_rostered])
}

// To fly three legs, someone who reported at 06:00 needs 5 more minutes, and at 05:45 needs 20.
test "the later standby goes to whoever needs the least extension to get there" {
  standbys: List<Person> = [waiting_at("OPO", 8, at(16)), waiting_at("MAD", 9, at(18))]
  var day = two_round_trips([person(1), person(2, reported: at(5, 45))], standbys)
  expect recommend(day) == plan(4, at(14), [replaced(1, leg: 3, extension: 5), replaced(0, leg: 2)])
  day.crew.reverse()
  expect recommend(day) == plan(4, at(14), [replaced(0, leg: 2), replaced(1, leg: 3, extension: 5)])
}

// The last two legs take 3 h 25 min with the briefing and the wrap-up.
test "a flight is held for a standby to report in a longer band before a later leg" {
  var day = two_round_trips([person(1, history: spent)], [waiting_at("OPO", 9, at(15))])
  day.rules.evening.limit = 3 * 60
  day.rules.night.starts = at(17)
  expect recommend(day) == plan(4, at(14, 10), [replaced(0, leg: 2)])
}

test "a standby whose own airport is known can't join at a blank stop, even the first" {
  var day = two_round_trips([person(1, history: spent)], [waiting_at("", 9, at(13))])
  day.legs[0].from = Airport("")
  expect recommend(day) == plan(4, at(14), [replaced(0, leg: 2)])
  day.base = Airport("")
  expect recommend(day) == plan(4, at(14), [replaced(0)])
}
