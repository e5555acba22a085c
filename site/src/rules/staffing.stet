// Why the search can't miss a plan, or pass over a better one. None of this runs.
//
// For any number of legs, there's a first minute at which the standbys can relieve everyone who has
// to be. The best plan leaves then, and calls a standby for nobody else.
import ./day { Day, overrun }
import ./duty { Person, may_be_extended }
import ./plan {
  Cover, Handover, Plan, can_relieve, has_no_standby_twice, is_legal, is_no_worse, is_permitted,
  standby_in,
}

// Someone who's out of hours, beyond what an extension could mend.
pub spec fn needs_relief(day: Day, person: Person, legs: Int, departure: Int) -> Bool {
  require 1 <= legs <= day.legs.size

  over = overrun(day, person, legs, departure)
  over > 0 and (over > day.rules.max_extension or not may_be_extended(person.history, day.rules))
}

// Whether nobody is called while a standby who's higher in the list could have come instead.
pub spec fn calls_in_order(day: Day, legs: Int, departure: Int, covers: [Cover]) -> Bool {
  1 <= legs <= day.legs.size and covers.size <= day.crew.size and every seat in 0..covers.size {
    every higher in 0..min(standby_in(covers[seat]), day.standbys.size) {
      if can_relieve(day, higher, day.crew[seat], 0, legs, departure) {
        covers.has(Cover { handover: Handover { standby: higher, leg: 0 } })
      }
    }
  }
}

// Whether these covers give a different standby to everyone who needs one.
pub spec fn relieves_all(day: Day, legs: Int, departure: Int, covers: [Cover]) -> Bool {
  1 <= legs <= day.legs.size
    and covers.size == day.crew.size
    and has_no_standby_twice(covers)
    and every seat in 0..covers.size {
      if needs_relief(day, day.crew[seat], legs, departure) {
        can_relieve(day, standby_in(covers[seat]), day.crew[seat], 0, legs, departure)
      }
    }
}

pub spec fn can_be_staffed(day: Day, legs: Int, departure: Int) -> Bool {
  any covers: List<Cover> { relieves_all(day, legs, departure, covers) }
}

// Whether the flight can leave then, and couldn't have a minute sooner.
pub spec fn is_first_chance(day: Day, legs: Int, departure: Int) -> Bool {
  can_be_staffed(day, legs, departure)
    and (departure == day.expected or not can_be_staffed(day, legs, departure - 1))
}

// Whether the seats that are filled so far use a standby just where they have to.
pub spec fn is_thrifty(day: Day, legs: Int, departure: Int, covers: [Cover]) -> Bool {
  1 <= legs <= day.legs.size and covers.size <= day.crew.size and every seat in 0..covers.size {
    if needs_relief(day, day.crew[seat], legs, departure) {
      can_relieve(day, standby_in(covers[seat]), day.crew[seat], 0, legs, departure)
    } else {
      covers[seat].handover is none
    }
  }
}

// If thrifty choices leave no standby for the next seat, then so would any others, since more
// people of that role need one than there are.
pub proof fn shortage_is_real(
  day: Day,
  legs: Int,
  departure: Int,
  filled: [Cover],
  other: [Cover],
) {
  require is_thrifty(day, legs, departure, filled) and filled.size < day.crew.size
  require needs_relief(day, day.crew[filled.size], legs, departure)
  require every index in 0..day.standbys.size {
    if can_relieve(day, index, day.crew[filled.size], 0, legs, departure) {
      any seat in 0..filled.size { standby_in(filled[seat]) == index }
    }
  }

  claim not relieves_all(day, legs, departure, other)

  if relieves_all(day, legs, departure, other) {
    next = filled.size
    relieved = range_list(0, next).filter(seat => {
      0 <= seat < next
        and day.crew[seat].role == day.crew[next].role
        and filled[seat].handover is not none
    })

    called = relieved.map(seat => called_for(filled, seat))
    needy = relieved + [next]
    prove every seat in needy {
      0 <= seat <= next
        and can_relieve(day, called_for(other, seat), day.crew[next], 0, legs, departure)
    }

    prove every seat in 0..next {
      if can_relieve(day, standby_in(filled[seat]), day.crew[next], 0, legs, departure) {
        relieved.has(seat) and called.has(called_for(filled, seat))
      }
    }

    prove every seat in needy { called.has(called_for(other, seat)) }
    pigeonhole(needy, seat => called_for(other, seat), called)
  }
}

spec fn called_for(covers: [Cover], seat: Int) -> Int {
  if 0 <= seat < covers.size { standby_in(covers[seat]) } else { -1 }
}

// The first chance that's no later than `departure`.
spec fn first_chance(day: Day, legs: Int, departure: Int) -> Int {
  require day.expected <= departure and can_be_staffed(day, legs, departure)
  decreases departure - day.expected
  claim day.expected <= result <= departure and is_first_chance(day, legs, result)

  if is_first_chance(day, legs, departure) {
    departure
  } else {
    first_chance(day, legs, departure - 1)
  }
}

// Whether the plans include the thrifty one that leaves then, if that's a first chance.
pub spec fn is_offered(day: Day, legs: Int, departure: Int, plans: [Plan]) -> Bool {
  if is_first_chance(day, legs, departure) {
    any plan in plans {
      plan.legs == legs
        and plan.departure == departure
        and is_thrifty(day, legs, departure, plan.covers)
    }
  }
}

pub spec fn are_offered(day: Day, legs: Int, departures: [Int], plans: [Plan]) -> Bool {
  every departure in departures { is_offered(day, legs, departure, plans) }
}

// With the thrifty plan for each first chance, a list has one that's as good as any rival.
pub proof fn nothing_is_missed(day: Day, plans: [Plan], rival: Plan) {
  require is_permitted(day, rival) and every plan in plans { is_legal(day, plan) }
  require every time in day.expected..=rival.departure { is_offered(day, rival.legs, time, plans) }
  claim any plan in plans { is_no_worse(day, plan, rival) }

  first = first_chance(day, rival.legs, rival.departure)
  prove every plan in plans {
    if plan.legs == rival.legs
        and plan.departure == first
        and is_thrifty(day, plan.legs, first, plan.covers) {
      is_no_worse(day, plan, rival)
    }
  } by {
    thrifty_is_best(day, plan, rival)
  }
}

// A thrifty plan is as good as any that flies the same legs and leaves no sooner.
proof fn thrifty_is_best(day: Day, plan: Plan, rival: Plan) {
  require is_legal(day, plan) and is_thrifty(day, plan.legs, plan.departure, plan.covers)
  require is_permitted(day, rival) and rival.legs == plan.legs and rival.departure >= plan.departure
  claim is_no_worse(day, plan, rival)
}
