// People and days for the rules' tests to start from.
import random
import ./clock { Time, hour }
import ./day { Day, Leg }
import ./duty { Person, Role }
import ./history { Answer, History }
import ./rulebook { Count, LastResort, Rulebook }

pub const fresh = History {
  rest: :known(14 * hour),
  week: :known(20 * hour),
  extensions: :known(0),
}

pub fn at(hours: Int, minutes: Int = 0) -> Time { hours * hour + minutes }

pub fn person(
  id: Int,
  role: Role = :captain,
  reported: Time = 6 * hour,
  legs_flown: Count = 0,
  history: History = fresh,
) -> Person {
  Person { id, name: "Person {id}", role, reported, legs_flown, history }
}

// There and back takes 3 h 15 min with the turnaround and the wrap-up, and one way takes 1 h 15
// min. So someone fresh who reported at 06:00 may leave until 15:45, or until 17:45 to go one way.
pub fn round_trip(expected: Time, crew: List<Person>, standbys: List<Person> = []) -> Day {
  legs: List<Leg> = [
    Leg { from: "OPO", to: "MAD", flying: 60 },
    Leg { from: "MAD", to: "OPO", flying: 80 },
  ]
  Day { rules: Rulebook {}, expected, legs, turnaround: 40, crew, standbys }
}

// A small day that's close to its limits, with every time on a quarter of an hour.
pub fn random_day(seed: Int) -> Day {
  var rng = random.new(u64(seed))
  rules = Rulebook {
    max_rest_cut: 60 * rng.below(3),
    max_week_cut: 30 * rng.below(3),
    max_extension: 45 * rng.below(4),
    allowance: 1 + rng.below(2),
    last_resort: LastResort.all[rng.below(2)],
  }

  var legs = List<Leg>(), crew = List<Person>(), standbys = List<Person>()
  for _ in 0..=rng.below(3) {
    legs.push(Leg { from: "A", to: "B", flying: 45 + 15 * rng.below(4) })
  }

  for id in 0..=rng.below(3) { crew.push(random_person(edit rng, id, at(5))) }
  for id in 0..rng.below(4) { standbys.push(random_person(edit rng, 10 + id, at(13, 30))) }
  Day { rules, expected: at(13, 15 * rng.below(14)), legs, turnaround: 30, crew, standbys }
}

fn random_person(edit rng: random.Rng, id: Int, earliest: Time) -> Person {
  history = History {
    rest: random_answer(edit rng, [0, 11 * hour, 12 * hour, 12 * hour, 14 * hour, 14 * hour]),
    week: random_answer(edit rng, [0, 45 * hour, 45 * hour + 30, 60 * hour]),
    extensions: random_answer(edit rng, [0, 0, 1, 2]),
  }

  person(
    id,
    role: Role.all[rng.below(2)],
    reported: earliest + 15 * rng.below(12),
    legs_flown: rng.below(3),
    history: history,
  )
}

fn random_answer(edit rng: random.Rng, amounts: [Int]) -> Answer {
  match rng.below(8) {
    0 => :unknown
    1 => :not_asked
    else => :known(amounts[rng.below(amounts.size)])
  }
}
