// Finds the ways to finish the day.
import ./clock { full_day }
import ./day { Day, can_step_in, overrun }
import ./duty { Person }
import ./pairing { cover_for, may_have }
import ./plan {
  Cover, Handover, Kind, Plan, can_relieve, is_legal, is_no_worse, is_permitted, standby_in,
}
import ./rulebook { Count }
import ./staffing {
  calls_in_order, comes_before, is_drafted, is_first_chance, is_offered, is_opening, is_relieved,
  is_thrifty,
}

// The least disruptive plan, or none if not even one leg can be flown.
pub fn recommend(day: Day) -> Plan? {
  claim if result is some(best) { is_legal(day, best) }
  claim if result is some(best) { calls_in_order(day, best.legs, best.departure, best.covers) }

  // A crew is told to go ahead whenever it may, and only then.
  claim (result is some(best) and best.kind(day) == :go_ahead) == (day.expected <= day.latest())

  // A plan is found whenever there is one, and no legal plan is less disruptive.
  claim every rival: Plan {
    if is_legal(day, rival) or is_permitted(day, rival) {
      result is some(best) and is_no_worse(day, best, rival)
    }
  }

  if day.expected <= day.latest() { Plan.as_rostered(day) } else { plans(day).first() }
}

// The plan to offer to a controller who'd rather finish the day in this way.
pub fn best_of_kind(day: Day, kind: Kind) -> Plan? {
  claim if result is some(found) { is_legal(day, found) and found.kind(day) == kind }
  claim if result is some(found) {
    calls_in_order(day, found.legs, found.departure, found.covers)
  }

  claim if result is some(found) { keeps_to_allowances(day, found) }

  // Calling a standby is offered only if it relieves someone who couldn't have left when expected.
  claim if result is some(found) and kind == :call_standby {
    any seat, cover in found.covers {
      cover.handover is not none and overrun(day, day.crew[seat], day.legs.size, day.expected) > 0
    }
  }

  offered = if kind == :call_standby { plans_that_relieve(day) } else { plans(day) }
  offered.first_where(found => found.kind(day) == kind)
}

// The ways to fly every leg that replace someone who's out of hours, least disruptive first.
fn plans_that_relieve(day: Day) -> List<Plan> {
  claim every found in result { is_legal(day, found) and relieves_someone(day, found) }
  claim every found in result {
    calls_in_order(day, found.legs, found.departure, found.covers)
  }

  var candidates = List<Plan>()
  for departure in departures(day, day.legs.size) {
    for first_choice in FirstChoice.all {
      found = attempt(day, day.legs.size, departure, first_choice) else continue
      if relieves_someone(day, found) { candidates.push(found) }
    }
  }

  candidates.sorted_by(found => found.disruption(day))
}

fn relieves_someone(day: Day, plan: Plan) -> Bool {
  for seat, cover in plan.covers {
    if cover.handover is not none and is_out_of_hours(day, day.crew[seat], plan.legs) {
      return true
    }
  }

  false
}

// Whether someone is over their limit even if the flight isn't held.
fn is_out_of_hours(day: Day, person: Person, legs: Count) -> Bool {
  day.expected > day.latest_for(person, legs)
}

// The best plan for each number of legs that can be flown, with the least disruptive first.
pub fn plans(day: Day) -> List<Plan> {
  claim every found in result { is_legal(day, found) }
  claim every found in result {
    calls_in_order(day, found.legs, found.departure, found.covers)
  }

  claim every found in result { keeps_to_allowances(day, found) }

  // The first is as good as any that's legal, whether or not that one is listed.
  claim every rival: Plan {
    if is_permitted(day, rival) {
      result.first() is some(best) and is_no_worse(day, best, rival)
    }
  }

  var candidates = List<Plan>()
  for legs in 1..=day.legs.size {
    invariant every fewer in 1..legs { is_offered(day, fewer, candidates) }

    if soonest_plan(day, legs) is some(found) { candidates.push(found) }
  }

  prove every rival: Plan {
    if is_permitted(day, rival) {
      any found in candidates { is_no_worse(day, found, rival) }
    }
  } by {
    staffing.nothing_is_missed(day, candidates, rival)
  }

  candidates.sorted_by(found => found.disruption(day))
}

// An extension is never offered to someone who has used up their allowance, or who may have.
spec fn keeps_to_allowances(day: Day, plan: Plan) -> Bool {
  plan.covers.size == day.crew.size and every seat, cover in plan.covers {
    if cover.extension != 0 {
      day.crew[seat].history.extensions is :known(used) and used < day.rules.allowance
    }
  }
}

// Leaving later never takes fewer standbys, so the first departure that will do is the best.
fn soonest_plan(day: Day, legs: Count) -> Plan? {
  require 1 <= legs <= day.legs.size
  claim if result is some(found) {
    is_legal(day, found)
      and found.legs == legs
      and is_thrifty(day, legs, found.departure, found.covers)
      and calls_in_order(day, legs, found.departure, found.covers)
  }

  claim every time in day.expected..=day.expected + day.rules.max_hold {
    if is_first_chance(day, legs, time) { result is some(found) and found.departure <= time }
  }

  for departure in departures(day, legs).sorted() {
    if attempt(day, legs, departure, :extension) is some(found) { return found }
  }

  none
}

// Leaving later only ever tires a crew. So the only reason to wait is for a standby to be ready, or
// to report in a band that gives them a longer day.
fn departures(day: Day, legs: Count) -> List<Int> {
  require 1 <= legs <= day.legs.size
  claim every time in result { day.expected <= time <= day.expected + day.rules.max_hold }
  claim every time in day.expected..=day.expected + day.rules.max_hold {
    if is_first_chance(day, legs, time) { result.has(time) }
  }

  var times: List<Int> = [day.expected]
  for leg in 0..legs {
    invariant times.has(day.expected)
    invariant every earlier in 0..leg {
      every time in day.expected + 1..=day.expected + day.rules.max_hold {
        if is_opening(day, earlier, legs, time) { times.has(time) }
      }
    }

    times += openings(day, leg)
  }

  prove every time in day.expected + 1..=day.expected + day.rules.max_hold {
    if is_first_chance(day, legs, time) {
      any leg in 0..legs { is_opening(day, leg, legs, time) }
    }
  } by {
    staffing.a_wait_is_for_someone(day, legs, time)
  }

  times
}

// The departures within the longest hold from which someone might newly take over before this leg.
fn openings(day: Day, leg: Count) -> List<Int> {
  require leg < day.legs.size
  claim every time in result { day.expected < time <= day.expected + day.rules.max_hold }
  claim every legs in 1..=day.legs.size {
    every time in day.expected + 1..=day.expected + day.rules.max_hold {
      if is_opening(day, leg, legs, time) { result.has(time) }
    }
  }

  // How long after the flight's departure a standby would report, which is negative at first.
  lag = day.takeoff(0, leg) - day.rules.briefing
  var times = List<Int>(), is_manned = false
  for index, standby in day.standbys {
    invariant every earlier in day.standbys[..index] {
      if day.can_join(earlier, leg) {
        is_manned
          and if day.expected < earlier.reported - lag <= day.expected + day.rules.max_hold {
            times.has(earlier.reported - lag)
          }
      }
    }

    if not day.can_join(standby, leg) { continue }
    is_manned = true
    ready = standby.reported - lag
    if day.expected < ready <= day.expected + day.rules.max_hold { times.push(ready) }
  }

  if is_manned {
    for band in [day.rules.day, day.rules.evening, day.rules.night] {
      times += daily_in_hold(day, band.starts - lag)
    }
  }

  times
}

// The minutes that the flight could be held until at which the clock shows the same as at `time`.
fn daily_in_hold(day: Day, time: Int) -> List<Int> {
  claim every found in result { day.expected < found <= day.expected + day.rules.max_hold }
  claim every held in day.expected + 1..=day.expected + day.rules.max_hold {
    if (held - time).floor_mod(full_day) == 0 { result.has(held) }
  }

  var times = List<Int>()
  var next = day.expected + full_day - (day.expected - time).floor_mod(full_day)
  while next <= day.expected + day.rules.max_hold {
    times.push(next)
    next += full_day
  }

  times
}

// What to prefer for someone who's out of hours. Extensions call the fewest standbys, and standbys
// give the controller an alternative.
type FirstChoice = extension | standby

// Calls the soonest standby for each seat that needs one, and then pairs them. Nobody who could
// wait for a later standby is the worse for a sooner one, so no call has to be taken back.
fn attempt(day: Day, legs: Count, departure: Int, first_choice: FirstChoice) -> Plan? {
  require 1 <= legs <= day.legs.size
  require day.expected <= departure <= day.expected + day.rules.max_hold
  claim if result is some(found) { is_legal(day, found) }
  claim if result is some(found) {
    calls_in_order(day, found.legs, found.departure, found.covers)
  }

  claim if result is some(found) { found.legs == legs and found.departure == departure }
  claim if first_choice == :extension and result is some(found) {
    is_thrifty(day, legs, departure, found.covers)
  }

  claim if first_choice == :extension and is_first_chance(day, legs, departure) {
    result is not none
  }

  var covers = List<Cover>()
  for seat, person in day.crew {
    invariant covers.size == seat and is_drafted(day, legs, departure, covers)
    invariant is_thrifty(day, legs, departure, covers)
      and calls_in_order(day, legs, departure, covers)

    staying = cover_for(day, person, legs, departure, none)
    if may_have(day, person, staying.extension) {
      covers.push(staying)
      continue
    }

    relief = standby_for(day, person, legs, departure, covers)

    // Giving up here is right, since no other choices would have left a standby for this seat.
    prove every other: List<Cover> {
      if relief is none { not staffing.relieves_all(day, legs, departure, other) }
    } by {
      staffing.shortage_is_real(day, legs, departure, covers, seat, legs, other)
    }

    covers.push(try relief)
  }

  if first_choice == :standby { call_spare_standbys(day, legs, departure, edit covers) }
  if not pairing.pair(day, legs, departure, edit covers) { return none }
  if is_held_for_nobody(day, legs, departure, covers) { return none }
  Plan { legs, departure, covers }
}

// The standbys who are left over take the place of people who'd be extended even with no hold.
fn call_spare_standbys(day: Day, legs: Count, departure: Int, edit covers: List<Cover>) {
  proved require covers.size == day.crew.size and is_drafted(day, legs, departure, covers)
  proved require calls_in_order(day, legs, departure, covers)
  claim covers.size == day.crew.size and is_drafted(day, legs, departure, covers)
  claim calls_in_order(day, legs, departure, covers)

  for seat, person in day.crew {
    invariant covers.size == day.crew.size and is_drafted(day, legs, departure, covers)

    if covers[seat].handover is none
        and covers[seat].extension > 0
        and is_out_of_hours(day, person, legs)
        and standby_for(day, person, legs, departure, covers) is some(relief) {
      proof staffing.the_next_call_is_in_order(day, legs, departure, covers, seat, relief)
      covers[seat] = relief
    }
  }
}

// Of the standbys who haven't taken another seat, the one who can take this person's soonest, and
// then the first in the list. The person may not be able to get there.
fn standby_for(day: Day, person: Person, legs: Count, departure: Int, filled: [Cover]) -> Cover? {
  require 1 <= legs <= day.legs.size
  claim every index in 0..day.standbys.size {
    every leg in 0..legs {
      if can_relieve(day, index, person, leg, legs, departure) and not is_called(filled, index) {
        result is some(cover) and not comes_before(index, leg, cover)
      }
    }
  }

  claim if result is some(cover) {
    is_relieved(day, person, legs, departure, cover)
      and staffing.is_drafted_cover(day, person, legs, departure, cover)
      and not is_called(filled, standby_in(cover))
  }

  for leg in 0..legs {
    invariant every sooner in 0..leg {
      every index in 0..day.standbys.size {
        is_called(filled, index) or not can_relieve(day, index, person, sooner, legs, departure)
      }
    }

    for index, standby in day.standbys {
      invariant every higher in 0..index {
        is_called(filled, higher) or not can_relieve(day, higher, person, leg, legs, departure)
      }

      if standby.role != person.role or not day.can_join(standby, leg) { continue }
      if not is_called(filled, index) and can_fly(day, standby, leg, legs, departure) {
        return cover_for(day, person, legs, departure, Handover { standby: index, leg })
      }
    }
  }

  none
}

fn is_called(covers: [Cover], index: Int) -> Bool {
  covers.any(cover => cover.handover is some(handover) and handover.standby == index)
}

// Whether a standby can take over before the leg `first`, and fly the rest of the `legs`.
fn can_fly(day: Day, standby: Person, first: Count, legs: Count, departure: Int) -> Bool {
  require first < legs <= day.legs.size
  claim result == can_step_in(day, standby, first, legs, departure)

  takeoff = day.takeoff(departure, first)
  day.can_join(standby, first)
    and standby.reported + day.rules.briefing <= takeoff
    and departure + day.work(legs)
      <= day.as_called(standby, takeoff).must_finish(day.rules, legs - first)
}

fn is_held_for_nobody(day: Day, legs: Count, departure: Int, covers: [Cover]) -> Bool {
  departure > day.expected and not covers.any(cover => {
    cover.handover is some(Handover { standby, leg })
      and not can_fly(day, day.standbys[standby], leg, legs, departure - 1)
  })
}
