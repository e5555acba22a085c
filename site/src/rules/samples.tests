// People and days for the rules' tests to start from.
import random
import ./airport { Airport }
import ./clock { Time, hour, time_of_day }
import ./day { Day, Leg, max_legs }
import ./duty { Person, Role }
import ./history { History, Topic }
import ./rulebook { Band, Count, LastResort, Rulebook }
import ./sheet { Entry, Post, Report, Sheet, Stop }

pub const fresh = History {
  rest: :known(14 * hour),
  week: :known(20 * hour),
  extensions: :known(0),
}

pub fn at(hours: Int, minutes: Int = 0) -> Time { hours * hour + minutes }

pub fn person(
  id: Int,
  role: Role = :captain,
  reported: Time = 6 * hour,
  legs_flown: Count = 0,
  history: History = fresh,
) -> Person {
  Person { id, name: "Person {id}", role, reported, legs_flown, history }
}

pub fn day_of(sheet: Sheet, rules: Rulebook = Rulebook {}) -> Day {
  sheet.day(rules) else panic("the crew has reported")
}

// There and back takes 3 h 15 min with the turnaround and the wrap-up, and one way takes 1 h 15
// min. So someone fresh who reported at 06:00 may leave until 15:45, or until 17:45 to go one way.
pub fn round_trip(expected: Time, crew: List<Person>, standbys: List<Person> = []) -> Day {
  legs: List<Leg> = [
    Leg { from: Airport("OPO"), to: Airport("MAD"), flying: 60 },
    Leg { from: Airport("MAD"), to: Airport("OPO"), flying: 80 },
  ]
  Day { rules: Rulebook {}, now: 0, expected, legs, turnaround: 40, crew, standbys }
}

// A day that's close to its limits, at any hour that a flight can be expected, and under a rulebook
// in which every number has been changed.
pub fn random_day(seed: Int) -> Day {
  var dice = Dice.new(seed)
  usual_limit = dice.minutes(9 * hour, 15 * hour)
  rules = random_rules(edit dice, usual_limit)
  expected = dice.minutes(0, 47 * hour + 45)
  turnaround = dice.minutes(0, 45)
  var legs = List<Leg>(), crew = List<Person>(), standbys = List<Person>()
  for _ in 0..dice.one_of([1, 1, 2, 2, 2, 3, 3, 4, max_legs]) {
    legs.push(Leg { from: Airport("A"), to: Airport("B"), flying: dice.minutes(15, 90) })
  }

  // Some days are so long that even a standby may run out of hours.
  if dice.rng.chance(0.3) {
    room = usual_limit - rules.briefing - legs.sum(leg => leg.flying + turnaround)
    legs[0].flying += max(0, room - dice.minutes(0, 2 * hour))
  }

  // Someone who reported at about this time runs out of hours as the last leg ends.
  marginal = expected + legs.sum(leg => leg.flying + turnaround) - usual_limit

  // Where few roles are in play, people compete for the same standbys.
  roles = dice.rng.sample(Role.all, dice.rng.between(1, 3))
  for id in 0..dice.rng.between(1, 4) {
    reported = marginal + dice.minutes(0, 4 * hour)
    crew.push(random_person(edit dice, id, roles, reported, rules))
  }

  for id in 0..dice.rng.between(0, 4) {
    // Most standbys can be ready at about the right time, and a few have been for hours.
    reported = if dice.rng.chance(0.8) {
      expected - rules.briefing + dice.minutes(-30, rules.max_hold + 15)
    } else {
      marginal + dice.minutes(0, 4 * hour)
    }

    standbys.push(random_person(edit dice, 10 + id, roles, reported, rules))
  }

  // Chance alone seldom puts anyone at the edge of their limit or of the longest extension.
  day = Day { rules, now: 0, expected, legs, turnaround, crew, standbys }
  for edit member in crew {
    if dice.rng.chance(0.25) { continue }
    (longest, step) = (rules.max_extension, dice.grain)
    (within, far) = (dice.minutes(0, longest), dice.minutes(-3 * hour, 4 * hour))
    over = dice.one_of([-step, 0, step, within, within, longest, longest + step, far, far])
    member.reported += expected - day.latest_for(member, legs.size) - over
  }

  Day { ..day, crew }
}

// A day that keeps coming back to a few airports. Its crew run out of hours along the way, and its
// standbys are ready just about when one of the legs leaves.
pub fn random_tour(seed: Int) -> Day {
  var dice = Dice.new(seed), legs = List<Leg>()
  usual_limit = dice.minutes(7 * hour, 13 * hour)
  rules = Rulebook { ..random_rules(edit dice, usual_limit), away_penalty: dice.rng.below(4) }
  var from = dice.airport(0.05)
  for _ in 0..dice.one_of([2, 3, 4, 4, 5, 6, max_legs]) {
    to = dice.airport(0.05)
    legs.push(Leg { from, to, flying: dice.minutes(15, 2 * hour) })
    from = to
  }

  var day = Day {
    ..round_trip(dice.minutes(0, 47 * hour + 45), [person(0)]),
    rules,
    base: dice.airport(0.15),
    legs,
    turnaround: dice.minutes(0, 45),
  }

  roles = dice.rng.sample(Role.all, dice.one_of([1, 1, 2]))
  fewest = dice.one_of([1, 1, 1, 2, legs.size, legs.size])
  var crew = List<Person>()
  for id in 0..dice.rng.between(1, 3) {
    var member = random_person(edit dice, id, roles, day.expected - usual_limit, rules)
    if dice.rng.chance(0.5) { member.history = fresh }
    lasts = dice.rng.between(fewest, legs.size)
    over = dice.one_of([0, dice.grain, rules.max_extension, dice.minutes(-2 * hour, hour)])
    for _ in 0..2 {
      member.reported += day.expected - day.latest_for(member, lasts) - over
    }

    crew.push(member)
  }

  for id in 0..dice.rng.between(0, 5) {
    joins = dice.rng.below(legs.size)
    ready = day.takeoff(day.expected, joins) - rules.briefing + dice.minutes(-90, 30)
    standby = random_person(edit dice, 10 + id, roles, ready, rules)
    airport = if dice.rng.chance(0.6) { legs[joins].from } else { dice.airport(0.6) }
    day.standbys.push(Person { ..standby, airport })
  }

  Day { ..day, crew }
}

// Days with no places, as all were at first, and days with them.
pub type Sort = plain | tour

pub fn Sort.day(self, seed: Int) -> Day {
  if self == :tour { random_tour(seed) } else { random_day(seed) }
}

// What a controller would have entered on a day much like a generated one, before any interview.
pub fn random_flight(seed: Int, sort: Sort = :plain) -> (Sheet, Rulebook) {
  day = sort.day(seed)
  var dice = Dice.new(seed), stops = List<Stop>(), people = List<Entry>()
  now = day.expected - dice.minutes(0, 2 * hour) - day.rules.briefing
  delay = dice.minutes(0, 4 * hour)

  // Two in three are moved to either side of midnight, where times fall on different days.
  shift = [at(23, 45) - now, at(0, 15) - now, 0][seed % 3]
  for index, leg in day.legs {
    airport = if sort == :tour { typed(leg.to) } else { "P{index + 1}" }
    stops.push(Stop { id: index, airport, flying: leg.flying })
  }

  for member in day.crew {
    report = Report {
      time: time_of_day(min(member.reported, now) + shift),
      legs_flown: member.legs_flown,
    }

    people.push(Entry {
      id: member.id,
      name: member.name,
      role: member.role,
      post: :on_duty(report),
    })
  }

  for standby in day.standbys {
    post = Post.on_standby(max(0, standby.reported - now))
    people.push(Entry {
      id: standby.id,
      name: standby.name,
      role: standby.role,
      post,
      airport: typed(standby.airport),
    })
  }

  dice.rng.shuffle(edit people)
  sheet = Sheet {
    flight: "Tern {seed}",
    now: time_of_day(now + shift),
    scheduled: time_of_day(day.expected - delay + shift),
    delay,
    base: typed(day.base),
    origin: if sort == :tour { typed(day.legs[0].from) } else { "P0" },
    stops,
    turnaround: day.turnaround,
    people,
  }

  (sheet, day.rules)
}

fn typed(airport: Airport) -> Text {
  if airport.is_blank() { "" } else { airport.name }
}

// Every time on one day is a multiple of `grain`. A coarse one makes ties common.
pub data Dice { rng: random.Rng, grain: Int }

pub fn Dice.new(seed: Int) -> Dice {
  Dice { rng: random.new(seed), grain: [1, 1, 5, 15][seed.floor_mod(4)] }
}

pub fn Dice.minutes(edit self, least: Int, most: Int) -> Int {
  @rng.between(least / @grain, most / @grain) * @grain
}

fn Dice.one_of(edit self, numbers: [Int]) -> Int { numbers[@rng.below(numbers.size)] }

fn Dice.airport(edit self, chance_blank: F64) -> Airport {
  if @rng.chance(chance_blank) { return Airport("") }
  Airport(["OPO", "opo ", "MAD", " Mad", "LIS"][@rng.below(5)])
}

// A number in the rulebook is sometimes 0, which turns its rule off.
fn Dice.rule(edit self, least: Int, most: Int) -> Int {
  if @rng.chance(0.1) { 0 } else { @minutes(least, most) }
}

fn random_rules(edit dice: Dice, usual_limit: Int) -> Rulebook {
  Rulebook {
    day: random_band(edit dice, usual_limit),
    evening: random_band(edit dice, usual_limit),
    night: random_band(edit dice, usual_limit),
    wrap_up: dice.rule(5, 45),
    free_legs: dice.rng.between(0, 5),
    leg_cut: dice.rule(5, 30),
    full_rest: dice.rule(8 * hour, 14 * hour),
    max_rest_cut: dice.rule(15, 3 * hour),
    heavy_week: dice.rule(30 * hour, 60 * hour),
    max_week_cut: dice.rule(15, 90),
    max_extension: dice.rule(15, 3 * hour),
    allowance: dice.one_of([0, 1, 2, 2, 3, 5]),
    briefing: dice.rule(5, 75),
    max_hold: dice.rule(15, 150),
    last_resort: LastResort.all[dice.rng.below(2)],
  }
}

fn random_band(edit dice: Dice, usual_limit: Int) -> Band {
  Band { starts: dice.minutes(0, 24 * hour - 1), limit: usual_limit + dice.minutes(-hour, hour) }
}

fn random_person(
  edit dice: Dice,
  id: Int,
  roles: [Role],
  reported: Time,
  rules: Rulebook,
) -> Person {
  var history = random_truth(edit dice, rules)
  for topic in Topic.all {
    match dice.rng.below(8) {
      0 => history = history.answered(topic, :unknown)
      1 => history = history.answered(topic, :not_asked)
      2 if topic == :rest => history.rest = :or_better(history.rest_taken())
      2 if topic == :week => history.week = :or_better(history.week_worked())
      else => {}
    }
  }

  role = roles[dice.rng.below(roles.size)]
  person(id, role: role, reported: reported, legs_flown: dice.rng.below(4), history: history)
}

// Someone's past with nothing unknown, which is often on a line that the rulebook draws or next to
// it.
pub fn random_truth(edit dice: Dice, rules: Rulebook) -> History {
  (short, long) = (dice.minutes(0, 4 * hour), dice.minutes(0, 2 * hour))
  rest = rules.full_rest
    + dice.one_of([-24 * hour, -short, -dice.grain, 0, 0, 0, 0, hour, hour, 3 * hour])
  week = rules.heavy_week + dice.one_of([-20 * hour, 0, 0, dice.grain, long, 15 * hour])
  used = dice.one_of([
    0,
    0,
    0,
    0,
    rules.allowance - 1,
    rules.allowance - 1,
    rules.allowance,
    rules.allowance + 1,
  ])
  History {
    rest: :known(max(0, rest)),
    week: :known(max(0, week)),
    extensions: :known(max(0, used)),
  }
}

pub fn with_history(day: Day, id: Int, history: History) -> Day {
  var changed = day
  for edit member in changed.crew {
    if member.id == id { member.history = history }
  }

  for edit standby in changed.standbys {
    if standby.id == id { standby.history = history }
  }

  changed
}

// The same day, with what each person would say if they were asked everything, which may be
// "Don't know".
pub fn with_everyone_asked(day: Day, seed: Int, chance_unknown: F64) -> Day {
  var dice = Dice.new(-seed), told = day
  for someone in day.crew + day.standbys {
    var history = random_truth(edit dice, day.rules)
    for topic in Topic.all {
      if dice.rng.chance(chance_unknown) { history = history.answered(topic, :unknown) }
    }

    told = with_history(told, someone.id, history)
  }

  told
}

pub fn history_of(day: Day, id: Int) -> History {
  (day.crew + day.standbys).first_where(it => it.id == id)?.history else panic("nobody has that id")
}
