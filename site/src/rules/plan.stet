// A way to finish the day, what makes one legal, and which of two is the less disruptive.
import ./day { Day, can_step_in, is_there, overrun }
import ./duty { Person, may_be_extended }
import ./rulebook { Count, Rulebook }

// A standby, known by their position in the day's list, takes over before this leg. Legs are
// counted from 0, so it's also how many the rostered person flies.
pub data Handover { standby: Size, leg: Count }

// How one seat is filled. The rostered person is extended by `extension` minutes, which may be 0.
pub data Cover { extension: Int = 0, handover: Handover? = none }

// The first `legs` legs are flown. There's a cover for each seat, in the crew's order.
pub data Plan { legs: Count, departure: Int, covers: List<Cover> }

// The day with nothing changed, which may well be illegal.
pub fn Plan.as_rostered(day: Day) -> Plan {
  covers = List.filled(day.crew.size, Cover {})
  Plan { legs: day.legs.size, departure: day.expected, covers }
}

// How many of a plan's `legs` the rostered person flies.
pub fn Cover.own_legs(self, legs: Count) -> Count { @handover?.leg else legs }

// One person's part in a plan. They fly the legs `from..to`, and their duty is over at `ends`.
pub data Stint { person: Person, from: Count, to: Count, ends: Int, extension: Int = 0 }

pub fn Stint.legs(self) -> Count { @to - @from }

pub fn Stint.must_finish(self, rules: Rulebook) -> Int { @person.must_finish(rules, @legs()) }

// Someone who's replaced before the first leg has none.
pub fn Plan.rostered_stint(self, day: Day, seat: Size) -> Stint? {
  cover = @covers[seat]
  to = cover.own_legs(@legs)
  if to == 0 { return none }
  ends = @departure + day.work(to)
  Stint { person: day.crew[seat], from: 0, to, ends, extension: cover.extension }
}

pub fn Plan.standby_stint(self, day: Day, seat: Size) -> Stint? {
  Handover { standby, leg } = try @covers[seat].handover
  person = day.as_called(day.standbys[standby], day.takeoff(@departure, leg))
  Stint { person, from: leg, to: @legs, ends: @departure + day.work(@legs) }
}

// The last minute at which a standby can be called, and still have all their notice.
pub fn Plan.last_call(self, day: Day, handover: Handover) -> Int {
  notice = day.standbys[handover.standby].reported - day.now
  day.takeoff(@departure, handover.leg) - day.rules.briefing - notice
}

// Everyone who flies in a seat, in the order that they do.
pub fn Plan.stints(self, day: Day, seat: Size) -> List<Stint> {
  var stints = List<Stint>()
  if @rostered_stint(day, seat) is some(stint) { stints.push(stint) }
  if @standby_stint(day, seat) is some(stint) { stints.push(stint) }
  stints
}

// A plan may combine several measures, and is named after the last of these that it takes.
pub type Kind = go_ahead | extend | call_standby | drop_legs

pub fn Plan.kind(self, day: Day) -> Kind {
  if @legs < day.legs.size { return :drop_legs }
  if @standbys_called() > 0 { return :call_standby }
  if @covers.any(cover => cover.extension > 0) { :extend } else { :go_ahead }
}

pub fn Plan.standbys_called(self) -> Int { @covers.count(cover => cover.handover is not none) }

// Where several seats change hands, their pairing isn't judged by the extensions that it takes.
fn Plan.minutes_extended(self) -> Int {
  claim result == minutes_counted(@covers)

  if @standbys_called() <= 1 { return @covers.sum(cover => cover.extension) }
  @covers.sum(cover => if cover.handover is none { cover.extension } else { 0 })
}

// Whether dropping legs leaves the crew and the aircraft away from their base.
pub fn Plan.ends_away(self, day: Day) -> Bool {
  @legs < day.legs.size and not day.base.is_blank() and not day.legs[@legs - 1].to.matches(day.base)
}

// Plans are compared by these numbers in turn, and the smaller is the less disruptive.
pub fn Plan.disruption(self, day: Day) -> (Int, Int, Int, Int, Int) {
  away = Int(@ends_away(day))
  dropped = day.legs.size - @legs + if away == 1 { day.rules.away_penalty } else { 0 }
  match day.rules.last_resort {
    :drop_leg => (dropped, away, @standbys_called(), @departure, @minutes_extended())
    :call_standby => (@standbys_called(), dropped, away, @departure, @minutes_extended())
  }
}

// Whether a plan is at most as disruptive as its rival, in the order that the rulebook's page
// gives. The claims go by this, and it's kept apart from `disruption` so that one slip can't change
// both.
pub spec fn is_no_worse(day: Day, plan: Plan, rival: Plan) -> Bool {
  more_legs = legs_credited(day, plan.legs) - legs_credited(day, rival.legs)
  fewer_standbys = rival.covers.count(cover => cover.handover is not none)
    - plan.covers.count(cover => cover.handover is not none)
  if day.rules.last_resort == :drop_leg or fewer_standbys == 0 {
    if more_legs != 0 { return more_legs > 0 }
    if is_stranded(day, plan.legs) != is_stranded(day, rival.legs) {
      return is_stranded(day, rival.legs)
    }
  }

  if fewer_standbys != 0 { return fewer_standbys > 0 }
  if plan.departure != rival.departure { return plan.departure < rival.departure }
  minutes_counted(plan.covers) <= minutes_counted(rival.covers)
}

spec fn legs_credited(day: Day, legs: Int) -> Int {
  if is_stranded(day, legs) { legs - day.rules.away_penalty } else { legs }
}

// Whether there's a base, and a day that's cut short after this many legs ends anywhere else.
pub spec fn is_stranded(day: Day, legs: Int) -> Bool {
  1 <= legs < day.legs.size
    and day.base.spelling != ""
    and day.legs[legs - 1].to.spelling != day.base.spelling
}

pub spec fn minutes_counted(covers: [Cover]) -> Int {
  if covers.count(cover => cover.handover is not none) <= 1 {
    covers.sum(cover => cover.extension)
  } else {
    covers.sum(cover => if cover.handover is none { cover.extension } else { 0 })
  }
}

// Every seat is filled legally, no standby fills two, and the flight isn't held too long.
pub spec fn is_legal(day: Day, plan: Plan) -> Bool {
  1 <= plan.legs <= day.legs.size
    and day.expected <= plan.departure <= day.expected + day.rules.max_hold
    and plan.covers.size == day.crew.size
    and has_no_standby_twice(plan.covers)
    and every seat in 0..day.crew.size {
      is_legal_cover(day, day.crew[seat], plan.legs, plan.departure, plan.covers[seat])
    }
}

// The same, except that an extension may be longer than is needed. That's what becomes of a legal
// plan if someone turns out to have more time than was assumed.
pub spec fn is_permitted(day: Day, plan: Plan) -> Bool {
  1 <= plan.legs <= day.legs.size
    and day.expected <= plan.departure <= day.expected + day.rules.max_hold
    and plan.covers.size == day.crew.size
    and has_no_standby_twice(plan.covers)
    and every seat in 0..day.crew.size {
      is_permitted_cover(day, day.crew[seat], plan.legs, plan.departure, plan.covers[seat])
    }
}

pub spec fn has_no_standby_twice(covers: [Cover]) -> Bool {
  every later in 0..covers.size {
    every earlier in 0..later {
      covers[later].handover is none or standby_in(covers[earlier]) != standby_in(covers[later])
    }
  }
}

// The position of the standby who's called, or -1 if there's none.
pub spec fn standby_in(cover: Cover) -> Int {
  if cover.handover is some(handover) { handover.standby } else { -1 }
}

// How many legs the rostered person flies. It's kept apart from `own_legs`, so that one slip can't
// change both.
pub spec fn legs_kept(cover: Cover, legs: Int) -> Int {
  if cover.handover is some(handover) { handover.leg } else { legs }
}

pub spec fn is_legal_cover(
  day: Day,
  person: Person,
  legs: Int,
  departure: Int,
  cover: Cover,
) -> Bool {
  require 1 <= legs <= day.legs.size

  is_permitted_cover(day, person, legs, departure, cover)
    and cover.extension == minutes_needed(day, person, legs_kept(cover, legs), departure)
}

pub spec fn is_permitted_cover(
  day: Day,
  person: Person,
  legs: Int,
  departure: Int,
  cover: Cover,
) -> Bool {
  require 1 <= legs <= day.legs.size

  is_relieved = cover.handover is none
    or can_relieve(day, standby_in(cover), person, legs_kept(cover, legs), legs, departure)
  is_relieved
    and cover.extension >= minutes_needed(day, person, legs_kept(cover, legs), departure)
    and is_allowed(day, person, cover.extension)
}

// The extension that it takes to fly the first `legs` legs. It takes none to fly no legs.
pub spec fn minutes_needed(day: Day, person: Person, legs: Int, departure: Int) -> Int {
  if 1 <= legs <= day.legs.size { max(0, overrun(day, person, legs, departure)) } else { 0 }
}

pub spec fn is_allowed(day: Day, person: Person, extension: Int) -> Bool {
  extension == 0
    or (extension <= day.rules.max_extension and may_be_extended(person.history, day.rules))
}

// Whether the standby at this position can take over the person's seat before the leg `first`.
pub spec fn can_relieve(
  day: Day,
  index: Int,
  person: Person,
  first: Int,
  legs: Int,
  departure: Int,
) -> Bool {
  require 1 <= legs <= day.legs.size

  0 <= index < day.standbys.size
    and day.standbys[index].role == person.role
    and can_step_in(day, day.standbys[index], first, legs, departure)
}

// On every leg, each seat has exactly one person. They're where it leaves from, since they either
// came with the aircraft or were at the airport where they joined it. A standby has had their
// notice and their briefing, and everyone ends within their limit or an extension that they may
// have.
pub proof fn every_seat_is_filled(day: Day, plan: Plan, seat: Size, leg: Count) {
  require is_legal(day, plan) and seat < day.crew.size and leg < plan.legs
  claim if plan.stints(day, seat) returns stints {
    stints.count(stint => stint.from <= leg < stint.to) == 1 and every stint in stints {
      0 <= stint.from < stint.to <= plan.legs
        and stint.person.role == day.crew[seat].role
        and stint.ends
          == day.takeoff(plan.departure, stint.to - 1)
            + day.legs[stint.to - 1].flying
            + day.rules.wrap_up
        and stint.ends <= stint.must_finish(day.rules) + stint.extension
        and is_allowed(day, stint.person, stint.extension)
        and ((stint.from == 0 and stint.person == day.crew[seat])
          or is_as_called(day, plan, seat, stint))
    }
  }
}

spec fn is_as_called(day: Day, plan: Plan, seat: Int, stint: Stint) -> Bool {
  handover = plan.covers.get(seat)?.handover else return false
  standby = day.standbys.get(handover.standby) else return false
  stint.from < day.legs.size
    and stint.person == Person { ..standby, reported: stint.person.reported }
    and is_there(day, standby, stint.from)
    and standby.reported <= stint.person.reported
    and stint.person.reported + day.rules.briefing == day.takeoff(plan.departure, stint.from)
    and stint.to == plan.legs
    and stint.extension == 0
}
