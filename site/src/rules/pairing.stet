// Decides who hands over to whom, once the standbys have been chosen.
import ./day { Day }
import ./duty { Person }
import ./plan { Cover, Handover, is_allowed, legs_kept, minutes_needed }
import ./rulebook { Count }
import ./staffing {
  calls_in_order, can_be_staffed, can_get_there, competes, is_drafted, needs_relief,
}

// A cover with just the extension that it takes, whether or not the person may have that.
pub fn cover_for(
  day: Day,
  person: Person,
  legs: Count,
  departure: Int,
  handover: Handover?,
) -> Cover {
  require 1 <= legs <= day.legs.size
  claim result.handover == handover
  claim result.extension == minutes_needed(day, person, legs_kept(result, legs), departure)

  Cover { extension: minutes_over(day, person, handover?.leg else legs, departure), handover }
}

fn minutes_over(day: Day, person: Person, legs: Count, departure: Int) -> Int {
  require legs <= day.legs.size
  claim result == minutes_needed(day, person, legs, departure)

  if legs == 0 { 0 } else { max(0, departure - day.latest_for(person, legs)) }
}

pub fn may_have(day: Day, person: Person, extension: Int) -> Bool {
  claim result == is_allowed(day, person, extension)

  extension == 0
    or (extension <= day.rules.max_extension and person.obstacle_to_extension(day.rules) is none)
}

// Trades handovers between seats until everyone can get to theirs, or returns false if no trades
// would do. Whoever can get to a later handover can get to every earlier one. So the last is
// settled first, and no trade has to be taken back.
pub fn pair(day: Day, legs: Count, departure: Int, edit covers: List<Cover>) -> Bool {
  proved require covers.size == day.crew.size and is_drafted(day, legs, departure, covers)
  proved require calls_in_order(day, legs, departure, covers)
  claim covers.size == day.crew.size and is_drafted(day, legs, departure, covers)
  claim calls_in_order(day, legs, departure, covers)
  claim have_the_same_seats(covers, old covers)
  claim if result {
    every seat in 0..covers.size {
      can_get_there(day, day.crew[seat], legs, departure, covers[seat])
    }
  } else {
    not can_be_staffed(day, legs, departure)
  }

  for leg in reverse 1..legs {
    for seat in 0..day.crew.size {
      invariant covers.size == day.crew.size and is_drafted(day, legs, departure, covers)
      invariant calls_in_order(day, legs, departure, covers)
        and have_the_same_seats(covers, old covers)
      invariant are_settled(day, legs, departure, covers, leg, seat)

      if covers[seat].extension == 0 or covers[seat].handover?.leg != leg { continue }
      taker = best_placed(day, leg, departure, covers, seat)

      // Giving up here is right, since every standby who could come sooner is needed sooner.
      prove every other: List<Cover> {
        if taker is none { not staffing.relieves_all(day, legs, departure, other) }
      } by {
        staffing.shortage_is_real(day, legs, departure, covers, seat, leg, other)
      }

      trade(day, legs, departure, edit covers, seat, taker else return false)
    }
  }

  true
}

// Whether it's the same seats that change hands.
pub spec fn have_the_same_seats(covers: [Cover], others: [Cover]) -> Bool {
  covers.size == others.size and every seat in 0..covers.size {
    (covers[seat].handover is none) == (others[seat].handover is none)
  }
}

// Whether everyone can get there who flies more than `leg` legs, or that many in the first `seats`.
spec fn are_settled(
  day: Day,
  legs: Int,
  departure: Int,
  covers: [Cover],
  leg: Int,
  seats: Int,
) -> Bool {
  covers.size == day.crew.size and every seat in 0..covers.size {
    kept = legs_kept(covers[seat], legs)
    if kept > leg or (kept == leg and seat < seats) {
      can_get_there(day, day.crew[seat], legs, departure, covers[seat])
    }
  }
}

// Who can fly up to `leg` with the least extension, of the holder of that handover and the
// colleagues who'd hand over sooner. A tie goes to the holder, and then by the crew's order.
fn best_placed(day: Day, leg: Count, departure: Int, covers: [Cover], holder: Size) -> Size? {
  proved require holder < covers.size and covers.size == day.crew.size and leg <= day.legs.size
  proved require covers[holder].extension == minutes_needed(day, day.crew[holder], leg, departure)
  claim if result is some(taker) {
    (taker == holder or competes(day, covers, taker, day.crew[holder], leg))
      and not needs_relief(day, day.crew[taker], leg, departure)
  } else {
    every seat in 0..covers.size {
      if seat == holder or competes(day, covers, seat, day.crew[holder], leg) {
        needs_relief(day, day.crew[seat], leg, departure)
      }
    }
  }

  var least = covers[holder].extension
  var best: Size? = if may_have(day, day.crew[holder], least) { holder } else { none }
  for seat, person in day.crew {
    invariant if best is none {
      needs_relief(day, day.crew[holder], leg, departure) and every earlier in 0..seat {
        if competes(day, covers, earlier, day.crew[holder], leg) {
          needs_relief(day, day.crew[earlier], leg, departure)
        }
      }
    }

    if person.role != day.crew[holder].role or covers[seat].own_legs(leg) >= leg { continue }
    minutes = minutes_over(day, person, leg, departure)
    if may_have(day, person, minutes) and (best is none or minutes < least) {
      best = seat
      least = minutes
    }
  }

  best
}

fn trade(day: Day, legs: Count, departure: Int, edit covers: List<Cover>, one: Size, other: Size) {
  proved require one < covers.size and other < covers.size and covers.size == day.crew.size
  proved require day.crew[one].role == day.crew[other].role
  proved require covers[one].handover is not none and covers[other].handover is not none
  proved require is_drafted(day, legs, departure, covers)
    and calls_in_order(day, legs, departure, covers)
  claim covers.size == day.crew.size and is_drafted(day, legs, departure, covers)
  claim calls_in_order(day, legs, departure, covers)
  claim covers[one].handover == (old covers)[other].handover
  claim covers[other].handover == (old covers)[one].handover
  claim every seat in 0..covers.size {
    seat == one or seat == other or covers[seat] == (old covers)[seat]
  }

  (given, taken) = (covers[one].handover, covers[other].handover)
  covers[one] = cover_for(day, day.crew[one], legs, departure, taken)
  covers[other] = cover_for(day, day.crew[other], legs, departure, given)
  prove every index in 0..day.standbys.size {
    every leg in 0..legs {
      if staffing.is_called_by(old covers, index, leg) { staffing.is_called_by(covers, index, leg) }
    }
  }
}
