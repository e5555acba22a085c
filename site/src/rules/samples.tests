// People and days for the rules' tests to start from.
import ./clock { Time, hour }
import ./day { Day, Leg }
import ./duty { Person, Role }
import ./history { History }
import ./rulebook { Count, Rulebook }

pub const fresh = History {
  rest: :known(14 * hour),
  week: :known(20 * hour),
  extensions: :known(0),
}

pub fn at(hours: Int, minutes: Int = 0) -> Time { hours * hour + minutes }

pub fn person(
  id: Int,
  role: Role = :captain,
  reported: Time = 6 * hour,
  legs_flown: Count = 0,
  history: History = fresh,
) -> Person {
  Person { id, name: "Person {id}", role, reported, legs_flown, history }
}

// There and back takes 3 h 15 min with the turnaround and the wrap-up, and one way takes 1 h 15
// min. So someone fresh who reported at 06:00 may leave until 15:45, or until 17:45 to go one way.
pub fn round_trip(expected: Time, crew: List<Person>, standbys: List<Person> = []) -> Day {
  legs: List<Leg> = [
    Leg { from: "OPO", to: "MAD", flying: 60 },
    Leg { from: "MAD", to: "OPO", flying: 80 },
  ]
  Day { rules: Rulebook {}, expected, legs, turnaround: 40, crew, standbys }
}
