// Why the search can't miss a plan, or pass over a better one. None of this runs.
//
// For any number of legs, there's a first minute at which the standbys can relieve everyone who has
// to be. The best plan leaves then, and calls a standby for nobody else.
import ./day { Day, can_step_in }
import ./duty { Person }
import ./plan {
  Cover, Plan, can_relieve, has_no_standby_twice, is_allowed, is_legal, is_no_worse, is_permitted,
  legs_kept, minutes_needed, standby_in,
}

// Someone who can't fly the first `legs` legs, even with an extension.
pub spec fn needs_relief(day: Day, person: Person, legs: Int, departure: Int) -> Bool {
  not is_allowed(day, person, minutes_needed(day, person, legs, departure))
}

// Whether someone can fly as far as their handover, or to the end if they have none.
pub spec fn can_get_there(
  day: Day,
  person: Person,
  legs: Int,
  departure: Int,
  cover: Cover,
) -> Bool {
  not needs_relief(day, person, legs_kept(cover, legs), departure)
}

// Whether the cover has a standby, who can take over this person's seat where it says.
pub spec fn is_relieved(day: Day, person: Person, legs: Int, departure: Int, cover: Cover) -> Bool {
  1 <= legs <= day.legs.size
    and can_relieve(day, standby_in(cover), person, legs_kept(cover, legs), legs, departure)
}

// Whether a standby takes over some seat, before this leg or an earlier one.
pub spec fn is_called_by(covers: [Cover], index: Int, leg: Int) -> Bool {
  any seat in 0..covers.size {
    standby_in(covers[seat]) == index and legs_kept(covers[seat], 0) <= leg
  }
}

// Whether each standby joins at the earliest leg that they can, and nobody is called while another
// could have come instead who'd take over sooner, or as soon and is higher in the list.
pub spec fn calls_in_order(day: Day, legs: Int, departure: Int, covers: [Cover]) -> Bool {
  1 <= legs <= day.legs.size and covers.size <= day.crew.size and every seat in 0..covers.size {
    every index in 0..day.standbys.size {
      every leg in 0..legs {
        if comes_before(index, leg, covers[seat])
            and can_relieve(day, index, day.crew[seat], leg, legs, departure) {
          is_called_by(covers, index, leg)
        }
      }
    }
  }
}

pub spec fn comes_before(index: Int, leg: Int, cover: Cover) -> Bool {
  cover.handover is some(chosen)
    and (leg < chosen.leg or (leg == chosen.leg and index < chosen.standby))
}

// The calls stay in order when a seat with no handover gets the soonest standby who's left.
pub proof fn the_next_call_is_in_order(
  day: Day,
  legs: Int,
  departure: Int,
  covers: [Cover],
  seat: Int,
  relief: Cover,
) {
  require is_drafted(day, legs, departure, covers) and calls_in_order(day, legs, departure, covers)
  require 0 <= seat < covers.size and covers[seat].handover is none
  require every index in 0..day.standbys.size {
    every leg in 0..legs {
      if comes_before(index, leg, relief)
          and can_relieve(day, index, day.crew[seat], leg, legs, departure) {
        any other in 0..covers.size { standby_in(covers[other]) == index }
      }
    }
  }

  claim calls_in_order(day, legs, departure, covers.with_item_at(seat, relief))

  prove every index in 0..day.standbys.size {
    every leg in 0..legs {
      if comes_before(index, leg, relief)
          and can_relieve(day, index, day.crew[seat], leg, legs, departure) {
        is_called_by(covers, index, leg)
      }
    }
  }
}

// Whether the seats that are filled so far are legal, except that people may not be able to get to
// their handovers.
pub spec fn is_drafted(day: Day, legs: Int, departure: Int, covers: [Cover]) -> Bool {
  1 <= legs <= day.legs.size
    and covers.size <= day.crew.size
    and has_no_standby_twice(covers)
    and every seat in 0..covers.size {
      is_drafted_cover(day, day.crew[seat], legs, departure, covers[seat])
    }
}

pub spec fn is_drafted_cover(
  day: Day,
  person: Person,
  legs: Int,
  departure: Int,
  cover: Cover,
) -> Bool {
  cover.extension == minutes_needed(day, person, legs_kept(cover, legs), departure)
    and if cover.handover is none {
      not needs_relief(day, person, legs, departure)
    } else {
      is_relieved(day, person, legs, departure, cover)
    }
}

// Whether these covers give a different standby to everyone who needs one, and soon enough.
pub spec fn relieves_all(day: Day, legs: Int, departure: Int, covers: [Cover]) -> Bool {
  1 <= legs <= day.legs.size
    and covers.size == day.crew.size
    and has_no_standby_twice(covers)
    and every seat in 0..covers.size {
      if needs_relief(day, day.crew[seat], legs, departure) {
        is_relieved(day, day.crew[seat], legs, departure, covers[seat])
          and can_get_there(day, day.crew[seat], legs, departure, covers[seat])
      }
    }
}

pub spec fn can_be_staffed(day: Day, legs: Int, departure: Int) -> Bool {
  any covers: List<Cover> { relieves_all(day, legs, departure, covers) }
}

// Whether the flight can leave then, and couldn't have a minute sooner.
pub spec fn is_first_chance(day: Day, legs: Int, departure: Int) -> Bool {
  can_be_staffed(day, legs, departure)
    and (departure == day.expected or not can_be_staffed(day, legs, departure - 1))
}

// Whether some standby can take over before this leg, and couldn't have a minute sooner.
pub spec fn is_opening(day: Day, leg: Int, legs: Int, departure: Int) -> Bool {
  1 <= legs <= day.legs.size and any standby in day.standbys {
    can_step_in(day, standby, leg, legs, departure)
      and not can_step_in(day, standby, leg, legs, departure - 1)
  }
}

pub proof fn a_wait_is_for_someone(day: Day, legs: Int, departure: Int) {
  require departure > day.expected and is_first_chance(day, legs, departure)
  claim any leg in 0..legs { is_opening(day, leg, legs, departure) }
}

// Whether the seats that are filled so far use a standby just where they have to.
pub spec fn is_thrifty(day: Day, legs: Int, departure: Int, covers: [Cover]) -> Bool {
  covers.size <= day.crew.size and every seat in 0..covers.size {
    (covers[seat].handover is not none) == needs_relief(day, day.crew[seat], legs, departure)
  }
}

// Whether a seat has the same role as this person's, and changes hands before they've flown `reach`
// legs.
pub spec fn competes(day: Day, covers: [Cover], seat: Int, person: Person, reach: Int) -> Bool {
  0 <= seat < covers.size
    and seat < day.crew.size
    and day.crew[seat].role == person.role
    and legs_kept(covers[seat], reach) < reach
}

// The person in the seat `stuck` can't fly `reach` legs. If everyone who could take over sooner has
// gone to others who can't either, then no choices would do, since more need one than there are.
pub proof fn shortage_is_real(
  day: Day,
  legs: Int,
  departure: Int,
  filled: [Cover],
  stuck: Int,
  reach: Int,
  other: [Cover],
) {
  require is_drafted(day, legs, departure, filled)
    and 0 <= stuck < day.crew.size
    and 1 <= reach <= legs
  require needs_relief(day, day.crew[stuck], reach, departure)
  require not competes(day, filled, stuck, day.crew[stuck], reach)
  require every seat in 0..filled.size {
    if competes(day, filled, seat, day.crew[stuck], reach) {
      needs_relief(day, day.crew[seat], reach, departure)
    }
  }

  require every index in 0..day.standbys.size {
    every leg in 0..reach {
      if can_relieve(day, index, day.crew[stuck], leg, legs, departure) {
        is_called_by(filled, index, leg)
      }
    }
  }

  claim not relieves_all(day, legs, departure, other)

  if relieves_all(day, legs, departure, other) {
    person = day.crew[stuck]
    relieved = range_list(0, filled.size).filter(seat => competes(day, filled, seat, person, reach))
    called = relieved.map(seat => called_for(filled, seat))
    needy = relieved + [stuck]
    prove every seat in needy {
      0 <= seat < day.crew.size
        and day.crew[seat].role == person.role
        and needs_relief(day, day.crew[seat], reach, departure)
    }

    prove every seat in needy {
      is_relieved(day, person, legs, departure, other[seat])
        and legs_kept(other[seat], legs) < reach
    } by {
      more_legs_take_longer(day, day.crew[seat], reach, legs, departure)
      more_legs_take_longer(day, day.crew[seat], reach, legs_kept(other[seat], legs), departure)
    }

    prove every seat in 0..filled.size {
      if competes(day, filled, seat, person, reach) {
        relieved.has(seat) and called.has(called_for(filled, seat))
      }
    }

    prove every seat in needy {
      is_called_by(filled, standby_in(other[seat]), legs_kept(other[seat], legs))
    }

    prove every seat in needy { called.has(called_for(other, seat)) }
    pigeonhole(needy, seat => called_for(other, seat), called)
  }
}

proof fn more_legs_take_longer(day: Day, person: Person, fewer: Int, more: Int, departure: Int) {
  claim if fewer <= more <= day.legs.size {
    minutes_needed(day, person, fewer, departure) <= minutes_needed(day, person, more, departure)
  }
}

spec fn called_for(covers: [Cover], seat: Int) -> Int {
  if 0 <= seat < covers.size { standby_in(covers[seat]) } else { -1 }
}

// The first chance that's no later than `departure`.
spec fn first_chance(day: Day, legs: Int, departure: Int) -> Int {
  require day.expected <= departure and can_be_staffed(day, legs, departure)
  decreases departure - day.expected
  claim day.expected <= result <= departure and is_first_chance(day, legs, result)

  if is_first_chance(day, legs, departure) {
    departure
  } else {
    first_chance(day, legs, departure - 1)
  }
}

// Whether the plans include a thrifty one for these legs that leaves no later than any first
// chance.
pub spec fn is_offered(day: Day, legs: Int, plans: [Plan]) -> Bool {
  every time in day.expected..=day.expected + day.rules.max_hold {
    if is_first_chance(day, legs, time) {
      any plan in plans {
        plan.legs == legs
          and plan.departure <= time
          and is_thrifty(day, legs, plan.departure, plan.covers)
      }
    }
  }
}

// With such a plan for the rival's legs, a list has one that's as good as the rival.
pub proof fn nothing_is_missed(day: Day, plans: [Plan], rival: Plan) {
  require is_permitted(day, rival) and every plan in plans { is_legal(day, plan) }
  require every plan in plans { calls_in_order(day, plan.legs, plan.departure, plan.covers) }
  require is_offered(day, rival.legs, plans)
  claim any plan in plans { is_no_worse(day, plan, rival) }

  first = first_chance(day, rival.legs, rival.departure)
  prove every plan in plans {
    if plan.legs == rival.legs
        and plan.departure <= first
        and is_thrifty(day, plan.legs, plan.departure, plan.covers) {
      is_no_worse(day, plan, rival)
    }
  } by {
    thrifty_is_best(day, plan, rival)
  }
}

// A thrifty plan is as good as any that flies the same legs and leaves no sooner.
proof fn thrifty_is_best(day: Day, plan: Plan, rival: Plan) {
  require is_legal(day, plan) and is_thrifty(day, plan.legs, plan.departure, plan.covers)
  require calls_in_order(day, plan.legs, plan.departure, plan.covers)
  require is_permitted(day, rival) and rival.legs == plan.legs and rival.departure >= plan.departure
  claim is_no_worse(day, plan, rival)

  (legs, ours, theirs) = (plan.legs, plan.covers, rival.covers)
  prove every seat in 0..ours.size {
    if ours[seat].handover is not none { theirs[seat].handover is not none }
  }

  called = ours.count(cover => cover.handover is not none)
  if plan.departure == rival.departure
      and called == theirs.count(cover => cover.handover is not none) {
    prove every seat in 0..ours.size {
      (ours[seat].handover is none) == (theirs[seat].handover is none)
    }

    prove every seat in 0..ours.size {
      if ours[seat].handover is none { ours[seat].extension <= theirs[seat].extension }
    }

    // A seat that's the only one to change hands has the soonest standby of all.
    if called <= 1 {
      prove every seat in 0..ours.size {
        every other in 0..ours.size {
          seat == other or ours[seat].handover is none or ours[other].handover is none
        }
      }

      prove every seat in 0..ours.size {
        legs_kept(ours[seat], legs) <= legs_kept(theirs[seat], legs)
      }

      prove every seat in 0..ours.size { ours[seat].extension <= theirs[seat].extension } by {
        more_legs_take_longer(
          day,
          day.crew[seat],
          legs_kept(ours[seat], legs),
          legs_kept(theirs[seat], legs),
          plan.departure,
        )
      }
    }
  }
}
