// The rest of a crew's day, and the latest time at which they may set off on it.
import ./airport { Airport }
import ./clock { Minutes, Time }
import ./duty { Person }
import ./rulebook { Count, Rulebook }

pub const max_legs = 8

pub data Leg { from: Airport, to: Airport, flying: Minutes }

// A standby's `reported` is the soonest that they could report. `as_called` says when they would.
pub data Day {
  rules: Rulebook,
  now: Time,
  expected: Time,
  base: Airport = Airport {},
  legs: List<Leg>,
  turnaround: Minutes,
  crew: List<Person>,
  standbys: List<Person>,
} where 1 <= legs.size <= max_legs and crew.size >= 1

// The time from departure to the end of duty, if just the first `legs` legs are flown.
pub fn Day.work(self, legs: Count) -> Int {
  require 1 <= legs <= @legs.size

  @legs[..legs].sum(leg => Int(leg.flying)) + (legs - 1) * @turnaround + @rules.wrap_up
}

// When a leg leaves, if the first leaves at `departure`. Legs are counted from 0.
pub fn Day.takeoff(self, departure: Int, leg: Count) -> Int {
  require leg < @legs.size

  departure + @legs[..leg].sum(before => Int(before.flying)) + leg * @turnaround
}

// One person's last permitted departure, with no extension.
pub fn Day.latest_for(self, person: Person, legs: Count) -> Int {
  require 1 <= legs <= @legs.size
  claim overrun(self, person, legs, result) == 0

  person.must_finish(@rules, legs) - @work(legs)
}

// Whether a standby is where this leg leaves from. One who could be anywhere joins only the first.
pub fn Day.can_join(self, standby: Person, leg: Count) -> Bool {
  require leg < @legs.size
  claim result == is_there(self, standby, leg)

  if not standby.airport.is_blank() { return standby.airport.matches(@legs[leg].from) }
  if @base.is_blank() { leg == 0 } else { @base.matches(@legs[leg].from) }
}

// The first leg that leaves from where a standby is, or none if they aren't along the route.
pub fn Day.first_leg_for(self, standby: Person) -> Count? {
  for leg in 0..@legs.size {
    if @can_join(standby, leg) { return leg }
  }

  none
}

// A standby reports just in time for their briefing, so as not to use up their hours waiting.
pub fn Day.as_called(self, standby: Person, takeoff: Int) -> Person {
  Person { ..standby, reported: max(standby.reported, takeoff - @rules.briefing) }
}

// The whole crew's last permitted departure, with every leg flown and no extension.
pub fn Day.latest(self) -> Int {
  // It's exact to the minute: everyone is within their limit up to then, and never after.
  claim every departure: Int {
    (departure <= result)
      == every person in @crew { overrun(self, person, @legs.size, departure) <= 0 }
  }

  @latest_for(@most_restricted(), @legs.size)
}

// The member of the crew who runs out of hours first.
pub fn Day.most_restricted(self) -> Person {
  claim @crew.has(result)
  claim every other in @crew {
    @latest_for(result, @legs.size) <= @latest_for(other, @legs.size)
  }

  @crew.min_by(person => @latest_for(person, @legs.size)) else panic("a crew is never empty")
}

// Everyone who ties for that, and so is named as setting the latest departure.
pub fn Day.all_most_restricted(self) -> List<Person> {
  claim not result.is_empty()
  claim every person: Person {
    result.has(person) == (@crew.has(person) and overrun(self, person, @legs.size, @latest()) == 0)
  }

  latest = @latest()
  @crew.filter(person => @latest_for(person, @legs.size) == latest)
}

// By how many minutes a person would go over their limit, which is negative if they have time to
// spare. This is the rulebook that the claims go by. It adds the day up forward from reporting,
// where the code works back from the limit, and it's kept apart so that one slip can't change both.
pub spec fn overrun(day: Day, person: Person, legs: Int, departure: Int) -> Int {
  require 1 <= legs <= day.legs.size

  overrun_since(day, person, person.reported, 0, legs, departure)
}

pub spec fn is_there(day: Day, standby: Person, leg: Int) -> Bool {
  require 0 <= leg < day.legs.size

  place = if standby.airport.spelling == "" { day.base } else { standby.airport }
  if place.spelling == "" { leg == 0 } else { place.spelling == day.legs[leg].from.spelling }
}

// Whether a standby is where the leg `first` leaves from, can report one briefing before it, and
// can then fly the rest of the `legs` within their limit.
pub spec fn can_step_in(day: Day, standby: Person, first: Int, legs: Int, departure: Int) -> Bool {
  require 1 <= legs <= day.legs.size

  if first < 0 or first >= legs or not is_there(day, standby, first) { return false }
  in_the_air = day.legs[..first].sum(leg => Int(leg.flying))
  called = departure + in_the_air + first * day.turnaround - day.rules.briefing
  standby.reported <= called and overrun_since(day, standby, called, first, legs, departure) <= 0
}

spec fn overrun_since(
  day: Day,
  person: Person,
  reported: Int,
  first: Int,
  legs: Int,
  departure: Int,
) -> Int {
  require 1 <= legs <= day.legs.size

  rules = day.rules
  in_the_air = day.legs[..legs].sum(leg => Int(leg.flying))
  on_duty = departure - reported + in_the_air + (legs - 1) * day.turnaround + rules.wrap_up
  rest = if person.history.rest is :known(minutes) | :or_better(minutes) { minutes } else { 0 }
  week = if person.history.week is :known(minutes) | :or_better(minutes) {
    minutes
  } else {
    7 * 24 * 60
  }

  for_legs = max(0, person.legs_flown + legs - first - rules.free_legs) * rules.leg_cut
  for_rest = min(max(0, rules.full_rest - rest), rules.max_rest_cut)
  for_week = min(max(0, week - rules.heavy_week), rules.max_week_cut)
  on_duty - (rules.base_limit(reported.floor_mod(24 * 60)) - for_legs - for_rest - for_week)
}
