// Marking a flight's first leg as flown, so that the day goes on from where it landed.
import ./airport { Airport }
import ./clock { DeviceMinute }
import ./rulebook { Rulebook, max_count }
import ./sheet { Entry, Sheet, max_delay }
import ./timekeeping { as_of, with_clock_of }

// Why the first leg can't be marked. A count that's already `max_count` has no room for it.
pub type MarkingObstacle = last_leg | no_crew | not_reported | too_many_legs | too_late

pub fn obstacle(sheet: Sheet) -> MarkingObstacle? {
  claim (result is none) == can_be_marked(sheet)

  if sheet.stops.size == 1 { return :last_leg }
  if sheet.crew().is_empty() { return :no_crew }
  if sheet.people.any(entry => entry.post == :on_duty(none)) { return :not_reported }
  if sheet.people.any(entry => entry.report()?.legs_flown == max_count) { return :too_many_legs }
  if delay_after_leg(sheet) > max_delay { return :too_late }
  none
}

// `id` is the stop that the leg lands at. Nothing is done if that leg isn't first any more, as when
// another tab has just marked it.
pub fn mark(sheet: Sheet, id: Int) -> Sheet {
  spec is_marked = sheet.stops[0].id == id and can_be_marked(sheet)
  claim is_marked or result == sheet
  claim if is_marked {
    result.stops == sheet.stops[1..]
      and result.origin == sheet.stops[0].airport
      and result.scheduled_time()
        == sheet.scheduled_time() + sheet.stops[0].flying + sheet.turnaround
  }

  // The next leg is expected one time on the ground after this one landed.
  spec landed = result.scheduled_time() + result.delay - sheet.turnaround
  claim if is_marked {
    has_landed_by(sheet, landed)
      and not has_landed_by(sheet, landed - 1)
      and result.expected() == landed + sheet.turnaround
      and result.delay >= sheet.delay
  }

  // The leg counts once for each member of the crew, and never for a standby.
  claim if is_marked {
    result.people.size == sheet.people.size and every place, entry in sheet.people {
      if entry.is_standby() {
        stays_on_standby(sheet, entry, result.people[place])
      } else {
        has_flown_one_more(sheet, entry, result.people[place])
      }
    }
  }

  // Nothing else changes, such as the time now or whether the clock runs.
  claim result == Sheet {
    ..sheet,
    scheduled: result.scheduled,
    scheduled_read_at: result.scheduled_read_at,
    delay: result.delay,
    origin: result.origin,
    stops: result.stops,
    people: result.people,
  }

  leg = sheet.stops[0]
  if leg.id != id or obstacle(sheet) is not none { return sheet }
  var marked = Sheet {
    ..sheet,
    delay: delay_after_leg(sheet),
    origin: leg.airport,
    stops: sheet.stops[1..],
    people: sheet.people.map(entry => after_leg(sheet, entry)),
  }

  marked.reschedule(sheet.scheduled_time() + leg.flying + sheet.turnaround)
  marked
}

// The page can't know when the first leg left, so it takes the latest time that's called for by the
// delay, by a report, or by its landing just now. The next leg is then just as late.
fn delay_after_leg(sheet: Sheet) -> Int {
  spec landed = sheet.scheduled_time() + result + sheet.stops[0].flying
  claim has_landed_by(sheet, landed) and not has_landed_by(sheet, landed - 1)

  var left = max(sheet.scheduled_time() + sheet.delay, sheet.now - sheet.stops[0].flying)
  for entry in sheet.people {
    if entry.report() is some(report) { left = max(left, sheet.report_time(report)) }
  }

  left - sheet.scheduled_time()
}

fn after_leg(sheet: Sheet, entry: Entry) -> Entry {
  if entry.report() is some(report) {
    return Entry { ..entry, post: :on_duty(sheet.recounted(report, report.legs_flown + 1)) }
  }

  // With no place, a standby can join the first leg, and so would travel along with the aircraft.
  has_no_place = Airport(sheet.base).is_blank() and Airport(entry.airport).is_blank()
  if has_no_place and not Airport(sheet.origin).is_blank() {
    Entry { ..entry, airport: sheet.origin }
  } else {
    entry
  }
}

spec fn can_be_marked(sheet: Sheet) -> Bool {
  sheet.stops.size >= 2
    and has_landed_by(sheet, sheet.scheduled_time() + 12 * 60 + sheet.stops[0].flying)
    and (any entry in sheet.people { not entry.is_standby() })
    and every entry in sheet.people {
      entry.is_standby() or (entry.report() is some(report) and report.legs_flown < 99)
    }
}

// The first leg counts as landing at the first time of which this is true.
spec fn has_landed_by(sheet: Sheet, time: Int) -> Bool {
  flying = sheet.stops[0].flying
  time >= sheet.scheduled_time() + sheet.delay + flying
    and time >= sheet.now
    and every entry in sheet.people {
      if entry.report() is some(report) { time >= sheet.report_time(report) + flying }
    }
}

// They keep their answers, and reported just when they did before, on the same day.
spec fn has_flown_one_more(sheet: Sheet, before: Entry, after: Entry) -> Bool {
  (some(was), some(report)) = (before.report(), after.report()) else return false
  after == Entry { ..before, post: after.post }
    and report.legs_flown == was.legs_flown + 1
    and sheet.report_time(report) == sheet.report_time(was)
}

spec fn stays_on_standby(sheet: Sheet, before: Entry, after: Entry) -> Bool {
  is_given = Airport(sheet.base).spelling == ""
    and Airport(before.airport).spelling == ""
    and Airport(sheet.origin).spelling != ""
  after == if is_given { Entry { ..before, airport: sheet.origin } } else { before }
}

// The next leg is never expected before the aircraft could be ready for it. The marked one has only
// just landed, and can't have left before it was due or before any of its crew reported.
pub proof fn there_is_time_on_the_ground(sheet: Sheet, id: Int) {
  spec leg_and_stop = sheet.stops[0].flying + sheet.turnaround
  claim if mark(sheet, id) returns marked and marked != sheet and marked.expected() returns next {
    next >= marked.now + sheet.turnaround
      and next >= sheet.scheduled_time() + sheet.delay + leg_and_stop
      and every entry in sheet.people {
        if entry.report() is some(report) { next >= sheet.report_time(report) + leg_and_stop }
      }
  }
}

// Marking a leg gives nobody on the crew a minute more for the day, and takes none away.
pub proof fn no_limit_moves(sheet: Sheet, id: Int, rules: Rulebook) {
  claim if sheet.day(rules) returns some(before)
      and mark(sheet, id) returns marked
      and marked.day(rules) returns later {
    later is some(day) and day.crew.size == before.crew.size and every seat, person in day.crew {
      person.must_finish(rules, day.legs.size)
        == before.crew[seat].must_finish(rules, before.legs.size)
    }
  }

  // The same people are in the same seats, and a leg has moved from their future to their past.
  if mark(sheet, id) returns marked and sheet.stops[0].id == id and can_be_marked(sheet) {
    prove marked.people == sheet.people.map(entry => after_leg(sheet, entry))
    prove marked.crew() == sheet.crew().map(entry => after_leg(sheet, entry))
    prove every seat, entry in sheet.crew() {
      has_flown_one_more(sheet, entry, marked.crew()[seat])
    }
  }
}

// Undo puts back the flight from before, on the marked one's clock. Whenever that's done, the
// flight is just as it would be if the leg had never been marked.
pub proof fn undo_gives_it_all_back(sheet: Sheet, id: Int, device: DeviceMinute) {
  claim if mark(sheet, id) returns marked
      and as_of(marked, device) returns later
      and with_clock_of(sheet, later) returns undone
      and as_of(sheet, device) returns unmarked {
    undone == unmarked
  }
}
