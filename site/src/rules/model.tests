// Checks the search against a slow model, which tries every way of filling the seats at every
// minute that the flight could be held.
import ./day { Day }
import ./duty { Person }
import ./plan { Kind }
import ./samples { Sort }
import ./search

// One way to fill the seats so far: the standbys that it calls, the minutes that it extends, and
// whether it replaces anyone who couldn't have left when expected.
data Filling { called: List<Int>, extended: Int, relieves: Bool = false }

data Way { legs: Int, departure: Int, filling: Filling }

fn minutes_over(day: Day, person: Person, legs: Int, departure: Int) -> Int {
  var clock = departure
  for index, leg in day.legs[..legs] {
    if index > 0 { clock += day.turnaround }
    clock += leg.flying
  }

  clock + day.rules.wrap_up - person.must_finish(day.rules, legs)
}

fn ways_to_fill(
  day: Day,
  person: Person,
  legs: Int,
  departure: Int,
  so_far: Filling,
) -> List<Filling> {
  var ways = List<Filling>()
  over = max(0, minutes_over(day, person, legs, departure))
  may_extend = person.obstacle_to_extension(day.rules) is none and over <= day.rules.max_extension
  if over == 0 or may_extend {
    ways.push(Filling { ..so_far, extended: so_far.extended + over })
  }

  for standby in day.standbys {
    if standby.role != person.role or so_far.called.has(standby.id) { continue }
    reported = departure - day.rules.briefing
    if reported < standby.reported { continue }
    if minutes_over(day, Person { ..standby, reported }, legs, departure) > 0 { continue }
    relieves = so_far.relieves or minutes_over(day, person, legs, day.expected) > 0
    ways.push(Filling { ..so_far, called: so_far.called + [standby.id], relieves })
  }

  ways
}

fn legal_ways(day: Day) -> List<Way> {
  var ways = List<Way>()
  for legs in 1..=day.legs.size {
    for departure in day.expected..=day.expected + day.rules.max_hold {
      var fillings: List<Filling> = [Filling { called: [], extended: 0 }]
      for person in day.crew {
        fillings = fillings.flat_map(so_far => ways_to_fill(day, person, legs, departure, so_far))
      }

      ways += fillings.map(filling => Way { legs, departure, filling })
    }
  }

  ways
}

fn least_disruption(day: Day) -> (Int, Int, Int, Int, Int)? {
  scores = legal_ways(day).map(way => {
    (base, last) = (day.base.name.lower_ascii(), day.legs[way.legs - 1].to.name.lower_ascii())
    away = Int(way.legs < day.legs.size and base != "?" and last != base)
    dropped = day.legs.size - way.legs + away * day.rules.away_penalty
    called = Int(way.filling.called.size)
    match day.rules.last_resort {
      :drop_leg => (dropped, away, called, way.departure, way.filling.extended)
      :call_standby => (called, dropped, away, way.departure, way.filling.extended)
    }
  })

  scores.min()
}

test "no legal plan is less disruptive than the one that's recommended" {
  sort = each(Sort.all)
  var kinds = List<Kind?>(), kinds_after_midnight = List<Kind?>()
  for seed in 0..2000 {
    day = sort.day(seed)
    best = search.recommend(day)
    expect (seed, best?.disruption(day)) == (seed, least_disruption(day))
    if day.expected < 24 * 60 {
      kinds.push(best?.kind(day))
    } else {
      kinds_after_midnight.push(best?.kind(day))
    }
  }

  // The days have to reach every outcome on both sides of midnight, or this test shows little.
  for reached in [kinds, kinds_after_midnight] {
    for kind in Kind.all { expect reached.count(found => found == kind) >= 50 }
    expect reached.count(found => found is none) >= 50
  }
}

// The page says "No" to a kind of plan that the search doesn't list.
test "every kind of plan that would save a late crew's day is listed, and no other" {
  sort = each(Sort.all)
  for seed in 0..4000 {
    day = sort.day(seed)
    if day.expected <= day.latest() { continue }
    listed = Kind.all.filter(kind => search.best_of_kind(day, kind) is not none)
    ways = legal_ways(day)
    whole = ways.filter(way => way.legs == day.legs.size)
    expect (seed, listed.has(:extend)) == (seed, whole.any(way => way.filling.called.is_empty()))
    expect (seed, listed.has(:drop_legs)) == (seed, ways.size > whole.size)
    expect (seed, listed.has(:call_standby)) == (seed, whole.any(way => way.filling.relieves))
  }
}
