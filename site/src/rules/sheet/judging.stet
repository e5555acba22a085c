// How what was entered becomes a day for the rules to judge.
part of sheet

// When the flight could leave if its crew were there. That isn't in the past, however short its
// delay is said to be.
fn Sheet.ready_time(self) -> Time {
  spec delayed = clock.nearest_time(@scheduled, @time_at(@scheduled_read_at)) + @delay
  claim result == if delayed < @now { @now } else { delayed }

  max(@scheduled_time() + @delay, @now)
}

// The first minute at which the flight is ready and everyone on the crew has reported.
pub fn Sheet.expected(self) -> Time {
  claim result >= @ready_time() and every entry in @people {
    if entry.report() is some(report) { result >= @report_time(report) }
  }

  claim result == @ready_time() or any entry in @people { @reports_at(entry, result) }

  var expected = @ready_time()
  for entry in @people {
    if entry.report() is some(report) { expected = max(expected, @report_time(report)) }
  }

  expected
}

// The last of the crew to report, if the flight would be ready before then.
pub fn Sheet.awaited(self) -> List<Entry> {
  claim result.is_empty() == (@expected() == @ready_time())

  expected = @expected()
  if expected == @ready_time() { return [] }
  @people.filter(entry => @reports_at(entry, expected))
}

fn Sheet.reports_at(self, entry: Entry, time: Time) -> Bool {
  entry.report() is some(report) and @report_time(report) == time
}

pub fn Sheet.legs(self) -> List<Leg> {
  var legs = List<Leg>(), from = Airport(@origin)
  for stop in @stops {
    to = Airport(stop.airport)
    legs.push(Leg { from, to, flying: stop.flying })
    from = to
  }

  legs
}

// There's no day to judge until there's a crew, and all of them have said when they reported.
pub fn Sheet.day(self, rules: Rulebook) -> Day? {
  claim (result is none)
    == (@crew().is_empty() or any entry in @people { entry.post == :on_duty(none) })

  // The crew and the standbys are just those that were listed, in order, and the rules get their
  // answers just as they were given.
  claim if result is some(judged) {
    judged.crew.size == @crew().size
      and every seat, entry in @crew() { is_as_entered(judged.crew[seat], entry, self) }
  }

  claim if result is some(judged) {
    judged.standbys.size == @standbys().size and every index, entry in @standbys() {
      is_standby_as_entered(judged.standbys[index], entry, self)
    }
  }

  // The flight and the rulebook are as they were entered, too.
  claim if result is some(judged) {
    judged.rules == rules
      and judged.now == @now
      and judged.expected == @expected()
      and judged.turnaround == @turnaround
      and judged.legs.size == @stops.size
      and every index, stop in @stops { judged.legs[index].flying == stop.flying }
  }

  // So are the places, and each leg leaves from where the one before it landed.
  claim if result is some(judged) {
    judged.base == Airport(@base)
      and judged.legs[0].from == Airport(@origin)
      and (every index, stop in @stops { judged.legs[index].to == Airport(stop.airport) })
      and every index in 1..@stops.size { judged.legs[index].from == judged.legs[index - 1].to }
  }

  var crew = List<Person>(), standbys = List<Person>()
  for entry in @people {
    match entry.post {
      :on_duty(report) => {
        given = try report
        crew.push(@person(entry, @report_time(given), given.legs_flown))
      }

      :on_standby(notice) => standbys.push(@person(entry, @now + notice, 0))
    }
  }

  if crew.is_empty() { return none }
  Day {
    rules,
    now: @now,
    expected: @expected(),
    base: Airport(@base),
    legs: @legs(),
    turnaround: @turnaround,
    crew,
    standbys,
  }
}

// No plan departs in the past, or before the whole crew has reported, and no standby flies a leg
// before they have.
pub proof fn nobody_is_left_behind(sheet: Sheet, rules: Rulebook, plan: Plan) {
  claim if sheet.day(rules) returns some(judged) and is_legal(judged, plan) {
    sheet.now <= plan.departure and every seat in 0..judged.crew.size {
      judged.crew[seat].reported <= plan.departure
        and if plan.standby_stint(judged, seat) returns some(stint) {
          stint.person.reported <= judged.takeoff(plan.departure, stint.from)
        }
    }
  }
}

// The last minute to call a standby is never in the past, and leaves them just their notice.
pub proof fn a_call_leaves_the_notice(sheet: Sheet, rules: Rulebook, plan: Plan, seat: Size) {
  claim if sheet.day(rules) returns some(judged)
      and is_legal(judged, plan)
      and plan.covers.get(seat)?.handover is some(handover)
      and plan.standby_stint(judged, seat) returns some(stint)
      and plan.last_call(judged, handover) returns last_call {
    last_call >= sheet.now
      and sheet.standbys().get(handover.standby)?.post is some(:on_standby(notice))
      and last_call + notice == stint.person.reported
  }
}

spec fn is_as_entered(person: Person, entry: Entry, sheet: Sheet) -> Bool {
  report = entry.report() else return false
  is_same_person(person, entry, sheet)
    and person.legs_flown == report.legs_flown
    and person.reported == sheet.report_time(report)
}

// A standby gets all their notice.
spec fn is_standby_as_entered(person: Person, entry: Entry, sheet: Sheet) -> Bool {
  :on_standby(notice) = entry.post else return false
  is_same_person(person, entry, sheet)
    and person.legs_flown == 0
    and person.reported == sheet.now + notice
}

// What isn't known about someone's rest is still unknown when the rules see it.
spec fn is_same_person(person: Person, entry: Entry, sheet: Sheet) -> Bool {
  person.id == entry.id
    and person.name == sheet.title(entry)
    and person.role == entry.role
    and person.history == entry.history
    and person.airport == Airport(entry.airport)
}

fn Sheet.person(self, entry: Entry, reported: Time, legs_flown: Count) -> Person {
  Entry { id, name: _, role, post: _, history, airport } = entry
  Person { id, name: @title(entry), role, reported, legs_flown, history, airport: Airport(airport) }
}
