// A way to finish the day, what makes one legal, and which of two is the less disruptive.
import ./day { Day, can_step_in, overrun }
import ./duty { Person, may_be_extended }
import ./rulebook { Count }

// How one seat is filled. A standby is known by their position in the day's list.
pub type Cover = as_rostered | extended(minutes: Int) | replaced(standby: Size)

// The crew flies the first `legs` legs. There's a cover for each of them, in the crew's order.
pub data Plan { legs: Count, departure: Int, covers: List<Cover> }

// The day with nothing changed, which may well be illegal.
pub fn Plan.as_rostered(day: Day) -> Plan {
  covers = List.filled(day.crew.size, Cover.as_rostered)
  Plan { legs: day.legs.size, departure: day.expected, covers }
}

pub fn Plan.person_in(self, day: Day, seat: Size) -> Person {
  :replaced(index) = @covers[seat] else return day.crew[seat]
  day.as_called(day.standbys[index], @departure)
}

// A plan may combine several measures, and is named after the last of these that it takes.
pub type Kind = go_ahead | extend | call_standby | drop_legs

pub fn Plan.kind(self, day: Day) -> Kind {
  if @legs < day.legs.size { return :drop_legs }
  if @standbys_called() > 0 { return :call_standby }
  if @covers.any(cover => cover is :extended(_)) { :extend } else { :go_ahead }
}

pub fn Plan.standbys_called(self) -> Int { @covers.count(cover => cover is :replaced(_)) }

pub fn Plan.minutes_extended(self) -> Int {
  claim result == @covers.sum(extra_minutes)

  @covers.sum(cover => if cover is :extended(minutes) { minutes } else { 0 })
}

// Whether dropping legs leaves the crew and the aircraft away from their base.
pub fn Plan.ends_away(self, day: Day) -> Bool {
  @legs < day.legs.size and not day.base.is_blank() and not day.legs[@legs - 1].to.matches(day.base)
}

// Plans are compared by these numbers in turn, and the smaller is the less disruptive.
pub fn Plan.disruption(self, day: Day) -> (Int, Int, Int, Int, Int) {
  away = Int(@ends_away(day))
  dropped = day.legs.size - @legs + if away == 1 { day.rules.away_penalty } else { 0 }
  match day.rules.last_resort {
    :drop_leg => (dropped, away, @standbys_called(), @departure, @minutes_extended())
    :call_standby => (@standbys_called(), dropped, away, @departure, @minutes_extended())
  }
}

// Whether a plan is at most as disruptive as its rival, in the order that the rulebook's page
// gives. The claims go by this, and it's kept apart from `disruption` so that one slip can't change
// both.
pub spec fn is_no_worse(day: Day, plan: Plan, rival: Plan) -> Bool {
  more_legs = legs_credited(day, plan.legs) - legs_credited(day, rival.legs)
  fewer_standbys = rival.covers.count(cover => cover is :replaced(_))
    - plan.covers.count(cover => cover is :replaced(_))
  if day.rules.last_resort == :drop_leg or fewer_standbys == 0 {
    if more_legs != 0 { return more_legs > 0 }
    if is_stranded(day, plan.legs) != is_stranded(day, rival.legs) {
      return is_stranded(day, rival.legs)
    }
  }

  if fewer_standbys != 0 { return fewer_standbys > 0 }
  if plan.departure != rival.departure { return plan.departure < rival.departure }
  plan.covers.sum(extra_minutes) <= rival.covers.sum(extra_minutes)
}

spec fn legs_credited(day: Day, legs: Int) -> Int {
  if is_stranded(day, legs) { legs - day.rules.away_penalty } else { legs }
}

// Whether there's a base, and a day that's cut short after this many legs ends anywhere else.
pub spec fn is_stranded(day: Day, legs: Int) -> Bool {
  1 <= legs < day.legs.size
    and day.base.spelling != ""
    and day.legs[legs - 1].to.spelling != day.base.spelling
}

pub spec fn extra_minutes(cover: Cover) -> Int {
  if cover is :extended(minutes) { minutes } else { 0 }
}

// Every seat is filled legally, no standby fills two, and the flight isn't held too long.
pub spec fn is_legal(day: Day, plan: Plan) -> Bool {
  1 <= plan.legs <= day.legs.size
    and day.expected <= plan.departure <= day.expected + day.rules.max_hold
    and plan.covers.size == day.crew.size
    and has_no_standby_twice(plan.covers)
    and every seat in 0..day.crew.size {
      is_legal_cover(day, day.crew[seat], plan.legs, plan.departure, plan.covers[seat])
    }
}

// The same, except that an extension may be longer than is needed. That's what becomes of a legal
// plan if someone turns out to have more time than was assumed.
pub spec fn is_permitted(day: Day, plan: Plan) -> Bool {
  1 <= plan.legs <= day.legs.size
    and day.expected <= plan.departure <= day.expected + day.rules.max_hold
    and plan.covers.size == day.crew.size
    and has_no_standby_twice(plan.covers)
    and every seat in 0..day.crew.size {
      is_permitted_cover(day, day.crew[seat], plan.legs, plan.departure, plan.covers[seat])
    }
}

pub spec fn has_no_standby_twice(covers: [Cover]) -> Bool {
  every later in 0..covers.size {
    every earlier in 0..later {
      covers[later] is not :replaced(_) or covers[earlier] != covers[later]
    }
  }
}

pub spec fn is_legal_cover(
  day: Day,
  person: Person,
  legs: Int,
  departure: Int,
  cover: Cover,
) -> Bool {
  require 1 <= legs <= day.legs.size

  match cover {
    :as_rostered => overrun(day, person, legs, departure) <= 0
    :extended(minutes) => minutes == overrun(day, person, legs, departure)
      and 1 <= minutes <= day.rules.max_extension
      and may_be_extended(person.history, day.rules)
    :replaced(index) => index < day.standbys.size
      and day.standbys[index].role == person.role
      and can_step_in(day, day.standbys[index], legs, departure)
  }
}

pub spec fn is_permitted_cover(
  day: Day,
  person: Person,
  legs: Int,
  departure: Int,
  cover: Cover,
) -> Bool {
  require 1 <= legs <= day.legs.size

  :extended(minutes) = cover else return is_legal_cover(day, person, legs, departure, cover)
  minutes >= overrun(day, person, legs, departure)
    and 1 <= minutes <= day.rules.max_extension
    and may_be_extended(person.history, day.rules)
}
