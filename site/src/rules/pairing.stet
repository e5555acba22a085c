// Decides who hands over to whom, once the standbys have been chosen.
import ./day { Day }
import ./duty { Person }
import ./plan { Cover, Handover, is_allowed, legs_kept, minutes_needed }
import ./rulebook { Count }
import ./staffing { calls_in_order, can_be_staffed, can_get_there, is_drafted, needs_relief }

// A cover with just the extension that it takes, whether or not the person may have that.
pub fn cover_for(day: Day, person: Person, legs: Count, departure: Int, handover: Handover?) -> Cover {
  require 1 <= legs <= day.legs.size
  claim result.handover == handover
  claim result.extension == minutes_needed(day, person, legs_kept(result, legs), departure)

  Cover { extension: minutes_over(day, person, handover?.leg else legs, departure), handover }
}

fn minutes_over(day: Day, person: Person, legs: Count, departure: Int) -> Int {
  require legs <= day.legs.size
  claim result == minutes_needed(day, person, legs, departure)

  if legs == 0 { 0 } else { max(0, departure - day.latest_for(person, legs)) }
}

pub fn may_have(day: Day, person: Person, extension: Int) -> Bool {
  claim result == is_allowed(day, person, extension)

  extension == 0
    or (extension <= day.rules.max_extension and person.obstacle_to_extension(day.rules) is none)
}

// Trades handovers between seats until everyone can get to theirs, or returns false if no trades
// would do. Whoever can get to a later handover can get to every earlier one. So the last is
// settled first, and no trade has to be taken back.
pub fn pair(day: Day, legs: Count, departure: Int, edit covers: List<Cover>) -> Bool {
  proved require covers.size == day.crew.size and is_drafted(day, legs, departure, covers)
  proved require calls_in_order(day, legs, departure, covers)
  claim covers.size == day.crew.size and is_drafted(day, legs, departure, covers)
  claim calls_in_order(day, legs, departure, covers)
  claim every seat in 0..covers.size {
    (covers[seat].handover is none) == ((old covers)[seat].handover is none)
  }

  claim if result {
    every seat in 0..covers.size { can_get_there(day, day.crew[seat], legs, departure, covers[seat]) }
  } else {
    not can_be_staffed(day, legs, departure)
  }

  for leg in reverse 1..legs {
    for seat in 0..day.crew.size {
      if covers[seat].extension == 0 or covers[seat].handover?.leg != leg { continue }
      taker = best_placed(day, leg, departure, covers, seat) else return false
      trade(day, legs, departure, edit covers, seat, taker)
    }
  }

  true
}

// Who can fly up to `leg` with the least extension, of the holder of that handover and the
// colleagues who'd hand over sooner. A tie goes to the holder, and then by the crew's order.
fn best_placed(day: Day, leg: Count, departure: Int, covers: [Cover], holder: Size) -> Size? {
  var least = covers[holder].extension
  var best: Size? = if may_have(day, day.crew[holder], least) { holder } else { none }
  for seat, person in day.crew {
    if person.role != day.crew[holder].role or covers[seat].own_legs(leg) >= leg { continue }
    minutes = minutes_over(day, person, leg, departure)
    if may_have(day, person, minutes) and (best is none or minutes < least) {
      best = seat
      least = minutes
    }
  }

  best
}

fn trade(day: Day, legs: Count, departure: Int, edit covers: List<Cover>, one: Size, other: Size) {
  (given, taken) = (covers[one].handover, covers[other].handover)
  covers[one] = cover_for(day, day.crew[one], legs, departure, taken)
  covers[other] = cover_for(day, day.crew[other], legs, departure, given)
}
