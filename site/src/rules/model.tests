// Checks the search against a slow model, which tries every way of filling the seats at every
// minute that the flight could be held.
import ./day { Day }
import ./duty { Person }
import ./plan { Kind, Plan }
import ./samples { Sort }
import ./search

// One way to fill the seats so far: the standbys that it calls, each with the leg that they join,
// the minutes that it extends those who stay and those who hand over, and whether it replaces
// anyone who couldn't have left when expected.
data Filling {
  called: List<(Int, Int)> = [],
  extended: Int = 0,
  to_hand_over: Int = 0,
  relieves: Bool = false,
}

data Way { legs: Int, departure: Int, filling: Filling }

fn landing(day: Day, legs: Int, departure: Int) -> Int {
  var clock = departure
  for index, leg in day.legs[..legs] {
    if index > 0 { clock += day.turnaround }
    clock += leg.flying
  }

  clock
}

fn minutes_over(day: Day, person: Person, first: Int, legs: Int, departure: Int) -> Int {
  if legs == 0 { return 0 }
  landing(day, legs, departure) + day.rules.wrap_up - person.must_finish(day.rules, legs - first)
}

// The extension that it takes to fly the first legs, or none if that's not allowed.
fn extension(day: Day, person: Person, legs: Int, departure: Int) -> Int? {
  over = max(0, minutes_over(day, person, 0, legs, departure))
  may_extend = person.obstacle_to_extension(day.rules) is none and over <= day.rules.max_extension
  if over == 0 or may_extend { over } else { none }
}

fn can_board(day: Day, standby: Person, leg: Int) -> Bool {
  place = if standby.airport.name == "?" { day.base.name } else { standby.airport.name }
  if place == "?" { leg == 0 } else { place.equals_no_case_ascii(day.legs[leg].from.name) }
}

// Each standby who could take this person's seat, with the leg, in the order that they're
// preferred.
fn offers(day: Day, person: Person, legs: Int, departure: Int) -> List<(Int, Int)> {
  var found = List<(Int, Int)>()
  for leg in 0..legs {
    for index, standby in day.standbys {
      if standby.role != person.role or not can_board(day, standby, leg) { continue }
      reported = landing(day, leg + 1, departure) - day.legs[leg].flying - day.rules.briefing
      if reported < standby.reported { continue }
      if minutes_over(day, Person { ..standby, reported }, leg, legs, departure) > 0 { continue }
      found.push((leg, index))
    }
  }

  found
}

fn ways_to_fill(
  day: Day,
  person: Person,
  legs: Int,
  departure: Int,
  before: [Filling],
) -> List<Filling> {
  var ways = List<Filling>()
  if extension(day, person, legs, departure) is some(over) {
    ways += before.map(so_far => Filling { ..so_far, extended: so_far.extended + over })
  }

  is_late = minutes_over(day, person, 0, legs, day.expected) > 0
  for (leg, index) in offers(day, person, legs, departure) {
    over = extension(day, person, leg, departure) else continue
    for so_far in before {
      if so_far.called.any(call => call.1 == index) { continue }
      ways.push(Filling {
        ..so_far,
        called: so_far.called + [(leg, index)],
        to_hand_over: so_far.to_hand_over + over,
        relieves: so_far.relieves or is_late,
      })
    }
  }

  ways
}

fn legal_ways(day: Day) -> List<Way> {
  var ways = List<Way>()
  for legs in 1..=day.legs.size {
    for departure in day.expected..=day.expected + day.rules.max_hold {
      var fillings: List<Filling> = [Filling {}]
      for person in day.crew {
        fillings = ways_to_fill(day, person, legs, departure, fillings)
      }

      ways += fillings.map(filling => Way { legs, departure, filling })
    }
  }

  ways
}

fn score(day: Day, way: Way) -> (Int, Int, Int, Int, Int) {
  (base, last) = (day.base.name.lower_ascii(), day.legs[way.legs - 1].to.name.lower_ascii())
  away = Int(way.legs < day.legs.size and base != "?" and last != base)
  dropped = day.legs.size - way.legs + away * day.rules.away_penalty
  called = Int(way.filling.called.size)

  // A pairing of several seats needn't give the fewest minutes.
  extended = way.filling.extended + if called == 1 { way.filling.to_hand_over } else { 0 }
  match day.rules.last_resort {
    :drop_leg => (dropped, away, called, way.departure, extended)
    :call_standby => (called, dropped, away, way.departure, extended)
  }
}

// The least disruption, and then the soonest standbys.
fn best_way(day: Day) -> ((Int, Int, Int, Int, Int), List<(Int, Int)>)? {
  legal_ways(day).map(way => (score(day, way), way.filling.called.sorted())).min()
}

fn calls(plan: Plan) -> List<(Int, Int)> {
  plan.covers.filter_map(cover => cover.handover).map(it => (Int(it.leg), Int(it.standby))).sorted()
}

test "no legal plan is less disruptive than the one that's recommended" {
  sort = each(Sort.all)
  var kinds = List<Kind?>(), kinds_after_midnight = List<Kind?>()
  for seed in 0..2000 {
    day = sort.day(seed)
    best = search.recommend(day)
    expect (seed, best.map(it => (it.disruption(day), calls(it)))) == (seed, best_way(day))
    if day.expected < 24 * 60 {
      kinds.push(best?.kind(day))
    } else {
      kinds_after_midnight.push(best?.kind(day))
    }
  }

  // The days have to reach every outcome on both sides of midnight, or this test shows little.
  for reached in [kinds, kinds_after_midnight] {
    for kind in Kind.all { expect reached.count(found => found == kind) >= 50 }
    expect reached.count(found => found is none) >= 50
  }
}

// The page says "No" to a kind of plan that the search doesn't list.
test "every kind of plan that would save a late crew's day is listed, and no other" {
  sort = each(Sort.all)
  for seed in 0..4000 {
    day = sort.day(seed)
    if day.expected <= day.latest() { continue }
    listed = Kind.all.filter(kind => search.best_of_kind(day, kind) is not none)
    ways = legal_ways(day)
    whole = ways.filter(way => way.legs == day.legs.size)
    expect (seed, listed.has(:extend)) == (seed, whole.any(way => way.filling.called.is_empty()))
    expect (seed, listed.has(:drop_legs)) == (seed, ways.size > whole.size)
    expect (seed, listed.has(:call_standby)) == (seed, whole.any(way => way.filling.relieves))
  }
}

test "the tours reach every sort of handover, or the tests on them show little" {
  var late = 0, extended = 0, held = 0, traded = 0
  for seed in 0..2000 {
    day = samples.random_tour(seed)
    best = search.recommend(day) else continue
    legs = best.covers.filter_map(cover => cover.handover?.leg)
    if not legs.any(leg => leg > 0) { continue }
    late += 1
    extended += Int(best.covers.any(cover => cover.handover is not none and cover.extension > 0))
    held += Int(best.departure > day.expected)
    traded += Int(day.crew.all(it => it.role == day.crew[0].role) and legs != legs.sorted())
  }

  expect late >= 200 and extended >= 30 and held >= 20 and traded >= 20
}
