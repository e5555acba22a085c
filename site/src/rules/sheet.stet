// What the controller has entered about a flight, and how that becomes a day for the rules to
// judge.
import ./airport { Airport }
import ./clock { DeviceMinute, Elapsed, Minutes, Time, TimeOfDay, hour }
import ./day { Day, Leg, max_legs }
import ./duty { Person, Role }
import ./history { Answer, History, Topic }
import ./plan { Plan, is_legal }
import ./rulebook { Count, Rulebook }

pub const max_delay = 12 * hour

// How long after the time now someone who has flown no legs may be due to report.
pub const max_report_ahead = 4 * hour

pub type Delay = Int where 0 <= it <= max_delay

pub data Report { time: TimeOfDay, legs_flown: Count, read_at: Elapsed = 0 }

// What was changed in a report. The rest is none, so that it can't overwrite anything newer.
pub data Correction { time: TimeOfDay?, legs_flown: Count?, made_at: Elapsed }

// A member of the crew is `on_duty(none)` until they've been asked when they reported.
pub type Post = on_duty(Report?) | on_standby(notice: Minutes)

pub data Entry {
  key id: Int,
  name: Text,
  role: Role,
  post: Post,
  history: History = History {},

  // Where a standby is. If it's blank, they're at the base.
  airport: Text = "",
}

// Each leg starts where the one before it ended, so it's enough to list where they land.
pub data Stop { key id: Int, airport: Text, flying: Minutes }

// A time is entered with no date, and its day is read by the time now. So that it stays on that
// day, it keeps what `elapsed` was when it was read.
pub data Sheet {
  flight: Text,
  now: TimeOfDay,

  // What the device's clock said when it was `now`, or none if the flight's clock is stopped.
  running_from: DeviceMinute? = none,
  elapsed: Elapsed = 0,
  scheduled: TimeOfDay,
  scheduled_read_at: Elapsed = 0,
  delay: Delay,
  base: Text = "",
  origin: Text,
  stops: List<Stop>,
  turnaround: Minutes,
  people: List<Entry>,
} where 1 <= stops.size <= max_legs

pub fn Entry.is_standby(self) -> Bool { @post is :on_standby(_) }

pub fn Entry.report(self) -> Report? {
  if @post is :on_duty(report) { report } else { none }
}

pub fn Entry.position(self) -> Text {
  if @is_standby() { "Standby {@role.noun}" } else { @role.label }
}

// What someone is called on the page and in a note. People who'd share a name are numbered.
pub fn Sheet.title(self, entry: Entry) -> Text {
  name = entry.usual_name()
  is_shared = @people.any(other => other.id != entry.id and other.usual_name() == name)
  if is_shared { "{name} ({entry.id})" } else { name }
}

// Someone who hasn't been named goes by their position, with a number if it's one that many share.
fn Entry.usual_name(self) -> Text {
  if not @name.is_blank() { return @name.trim() }
  if @role == :cabin_crew or @is_standby() { "{@position()} {@id}" } else { @position() }
}

pub fn Sheet.entry(self, id: Int) -> Entry? { @people.first_where(entry => entry.id == id) }

pub fn Sheet.crew(self) -> List<Entry> { @people.filter(entry => not entry.is_standby()) }

pub fn Sheet.standbys(self) -> List<Entry> { @people.filter(entry => entry.is_standby()) }

// What the time was when the clock had run this long.
fn Sheet.time_at(self, elapsed: Elapsed) -> Time { @now - (@elapsed - elapsed) }

// How long the clock had run, or will have, at this time. A time that's read then keeps its day.
pub fn Sheet.elapsed_at(self, time: Time) -> Elapsed { @elapsed + (time - @now) }

pub fn Sheet.scheduled_time(self) -> Time {
  clock.nearest_time(@scheduled, @time_at(@scheduled_read_at))
}

pub fn Sheet.report_time(self, report: Report) -> Time {
  // With no legs flown, a time up to 4 hours ahead is still to come. Any other is in the past day.
  spec then = @time_at(report.read_at)
  spec ahead = (report.time - then).floor_mod(24 * 60)
  claim if report.legs_flown == 0 and ahead <= 4 * 60 {
    result == then + ahead
  } else {
    clock.time_of_day(result) == report.time and then - 24 * 60 < result <= then
  }

  furthest = if report.legs_flown == 0 { max_report_ahead } else { 0 }
  clock.last_time(report.time, @time_at(report.read_at) + furthest)
}

pub fn Sheet.schedule(edit self, time: TimeOfDay) {
  claim @scheduled_time() == clock.nearest_time(time, @now)

  @scheduled = time
  @scheduled_read_at = @elapsed
}

// Every time that has been entered is read afresh by the new time now.
pub fn Sheet.set_now(edit self, now: TimeOfDay) {
  claim @now == now and @scheduled_time() == clock.nearest_time(old @scheduled, now)
  claim @people.size == old @people.size and every place, entry in old @people {
    @people[place]
      == if entry.report() is some(report) {
        Entry { ..entry, post: :on_duty(Report { ..report, read_at: @elapsed }) }
      } else {
        entry
      }
  }

  @now = now
  @scheduled_read_at = @elapsed
  for edit entry in @people {
    if entry.report() is some(report) {
      entry.post = :on_duty(Report { ..report, read_at: @elapsed })
    }
  }
}

// When the flight could leave if its crew were there. That isn't in the past, however short its
// delay is said to be.
fn Sheet.ready_time(self) -> Time {
  spec delayed = clock.nearest_time(@scheduled, @time_at(@scheduled_read_at)) + @delay
  claim result == if delayed < @now { @now } else { delayed }

  max(@scheduled_time() + @delay, @now)
}

// The first minute at which the flight is ready and everyone on the crew has reported.
pub fn Sheet.expected(self) -> Time {
  claim result >= @ready_time() and every entry in @people {
    if entry.report() is some(report) { result >= @report_time(report) }
  }

  claim result == @ready_time() or any entry in @people { @reports_at(entry, result) }

  var expected = @ready_time()
  for entry in @people {
    if entry.report() is some(report) { expected = max(expected, @report_time(report)) }
  }

  expected
}

// The last of the crew to report, if the flight would be ready before then.
pub fn Sheet.awaited(self) -> List<Entry> {
  claim result.is_empty() == (@expected() == @ready_time())

  expected = @expected()
  if expected == @ready_time() { return [] }
  @people.filter(entry => @reports_at(entry, expected))
}

fn Sheet.reports_at(self, entry: Entry, time: Time) -> Bool {
  entry.report() is some(report) and @report_time(report) == time
}

pub fn Sheet.legs(self) -> List<Leg> {
  var legs = List<Leg>(), from = Airport(@origin)
  for stop in @stops {
    to = Airport(stop.airport)
    legs.push(Leg { from, to, flying: stop.flying })
    from = to
  }

  legs
}

// There's no day to judge until there's a crew, and all of them have said when they reported.
pub fn Sheet.day(self, rules: Rulebook) -> Day? {
  claim (result is none)
    == (@crew().is_empty() or any entry in @people { entry.post == :on_duty(none) })

  // Nobody on duty is left out, and the rules get their answers just as they were given.
  claim if result is some(judged) {
    every entry in @people {
      entry.is_standby() or judged.crew.any(person => is_as_entered(person, entry, self))
    }
  }

  // Nobody is added or moved either, so the crew and the standbys are just those that were listed.
  claim if result is some(judged) {
    judged.crew.size == @crew().size
      and every seat, entry in @crew() { is_as_entered(judged.crew[seat], entry, self) }
  }

  claim if result is some(judged) {
    judged.standbys.size == @standbys().size and every index, entry in @standbys() {
      is_standby_as_entered(judged.standbys[index], entry, self)
    }
  }

  // The flight and the rulebook are as they were entered, too.
  claim if result is some(judged) {
    judged.rules == rules
      and judged.now == @now
      and judged.expected == @expected()
      and judged.turnaround == @turnaround
      and judged.legs.size == @stops.size
      and every index, stop in @stops { judged.legs[index].flying == stop.flying }
  }

  // So are the places, and each leg leaves from where the one before it landed.
  claim if result is some(judged) {
    judged.base == Airport(@base)
      and judged.legs[0].from == Airport(@origin)
      and (every index, stop in @stops { judged.legs[index].to == Airport(stop.airport) })
      and every index in 1..@stops.size { judged.legs[index].from == judged.legs[index - 1].to }
  }

  var crew = List<Person>(), standbys = List<Person>()
  for entry in @people {
    match entry.post {
      :on_duty(report) => {
        given = try report
        crew.push(@person(entry, @report_time(given), given.legs_flown))
      }

      :on_standby(notice) => standbys.push(@person(entry, @now + notice, 0))
    }
  }

  if crew.is_empty() { return none }
  Day {
    rules,
    now: @now,
    expected: @expected(),
    base: Airport(@base),
    legs: @legs(),
    turnaround: @turnaround,
    crew,
    standbys,
  }
}

// No plan departs in the past, or before the whole crew has reported, and no standby flies a leg
// before they have.
pub proof fn nobody_is_left_behind(sheet: Sheet, rules: Rulebook, plan: Plan) {
  claim if sheet.day(rules) returns some(judged) and is_legal(judged, plan) {
    sheet.now <= plan.departure and every seat in 0..judged.crew.size {
      judged.crew[seat].reported <= plan.departure
        and if plan.standby_stint(judged, seat) returns some(stint) {
          stint.person.reported <= judged.takeoff(plan.departure, stint.from)
        }
    }
  }
}

// The last minute to call a standby is never in the past, and leaves them just their notice.
pub proof fn a_call_leaves_the_notice(sheet: Sheet, rules: Rulebook, plan: Plan, seat: Size) {
  claim if sheet.day(rules) returns some(judged)
      and is_legal(judged, plan)
      and plan.covers.get(seat)?.handover is some(handover)
      and plan.standby_stint(judged, seat) returns some(stint)
      and plan.last_call(judged, handover) returns last_call {
    last_call >= sheet.now
      and sheet.standbys().get(handover.standby)?.post is some(:on_standby(notice))
      and last_call + notice == stint.person.reported
  }
}

spec fn is_as_entered(person: Person, entry: Entry, sheet: Sheet) -> Bool {
  report = entry.report() else return false
  is_same_person(person, entry, sheet)
    and person.legs_flown == report.legs_flown
    and person.reported == sheet.report_time(report)
}

// A standby gets all their notice.
spec fn is_standby_as_entered(person: Person, entry: Entry, sheet: Sheet) -> Bool {
  :on_standby(notice) = entry.post else return false
  is_same_person(person, entry, sheet)
    and person.legs_flown == 0
    and person.reported == sheet.now + notice
}

// What isn't known about someone's rest is still unknown when the rules see it.
spec fn is_same_person(person: Person, entry: Entry, sheet: Sheet) -> Bool {
  person.id == entry.id
    and person.name == sheet.title(entry)
    and person.role == entry.role
    and person.history == entry.history
    and person.airport == Airport(entry.airport)
}

fn Sheet.person(self, entry: Entry, reported: Time, legs_flown: Count) -> Person {
  Entry { id, name: _, role, post: _, history, airport } = entry
  Person { id, name: @title(entry), role, reported, legs_flown, history, airport: Airport(airport) }
}

// Does nothing if the person has gone, as when another tab has just removed them.
pub fn Sheet.change_entry(edit self, id: Int, change: fn(edit Entry)) {
  for edit entry in @people {
    if entry.id == id { change(edit entry) }
  }
}

pub fn Sheet.answer(edit self, id: Int, topic: Topic, answer: Answer) {
  // An answer is recorded for the person and the question that it's about, and nowhere else.
  claim @people.size == old @people.size and every place, entry in old @people {
    @people[place]
      == if entry.id == id {
        Entry { ..entry, history: entry.history.answered(topic, answer) }
      } else {
        entry
      }
  }

  @change_entry(id, entry => entry.history = entry.history.answered(topic, answer))
}

pub fn Sheet.correct(edit self, id: Int, correction: Correction) {
  claim self == Sheet { ..old self, people: @people }
  claim @people.size == old @people.size and every place, entry in old @people {
    if entry.id == id and entry.report() is some(before) {
      @people[place] == Entry { ..entry, post: @people[place].post }
        and @people[place].report() is some(after)
        and changes_no_more(old self, correction, before, after)
    } else {
      @people[place] == entry
    }
  }

  @people = @people.map(entry => {
    if entry.id == id and entry.report() is some(report) {
      Entry { ..entry, post: :on_duty(@corrected(report, correction)) }
    } else {
      entry
    }
  })
}

fn Sheet.corrected(self, report: Report, correction: Correction) -> Report {
  claim changes_no_more(self, correction, report, result)

  legs_flown = correction.legs_flown else report.legs_flown
  if correction.time is some(time) {
    return Report { time, legs_flown, read_at: correction.made_at }
  }

  if legs_flown == report.legs_flown { return report }

  // A report that was entered ahead of time, and has since come, mustn't become yesterday's.
  come_at = min(@elapsed_at(@report_time(report)), correction.made_at)
  Report { time: report.time, legs_flown, read_at: max(report.read_at, come_at) }
}

// A time that's left alone keeps its day too, unless that turns on the new count.
spec fn changes_no_more(
  sheet: Sheet,
  correction: Correction,
  before: Report,
  after: Report,
) -> Bool {
  has_come = sheet.report_time(before) <= sheet.now + (correction.made_at - sheet.elapsed)
  keeps_its_day = if after.legs_flown == 0 {
    before.legs_flown == 0
  } else {
    before.legs_flown > 0 or has_come
  }

  after.legs_flown == (correction.legs_flown else before.legs_flown)
    and after.time == (correction.time else before.time)
    and if correction.time is not none {
      after.read_at == correction.made_at
    } else {
      not keeps_its_day or sheet.report_time(after) == sheet.report_time(before)
    }
}

pub fn Sheet.add_person(edit self, post: Post) {
  // A newcomer starts with no answers, and has an id of their own so that they get nobody else's.
  claim @people.last() is some(added)
    and @people == old @people + [added]
    and added.post == post
    and (every topic: Topic { added.history.answer(topic) == :not_asked })
    and every entry in old @people { entry.id != added.id }

  id = 1 + (@people.map(entry => entry.id).max() else 0)
  @people.push(Entry { id, name: "", role: :cabin_crew, post })
}

pub fn Sheet.remove_person(edit self, id: Int) { @people.retain(entry => entry.id != id) }

pub fn Sheet.add_stop(edit self) {
  if @stops.size == max_legs { return }
  id = 1 + (@stops.map(stop => stop.id).max() else 0)
  @stops.push(Stop { id, airport: "", flying: hour })
}

pub fn Sheet.change_stop(edit self, id: Int, change: fn(edit Stop)) {
  for edit stop in @stops {
    if stop.id == id { change(edit stop) }
  }
}

pub fn Sheet.remove_stop(edit self, id: Int) {
  if @stops.size > 1 and @stops.find_where(stop => stop.id == id) is some(index) {
    @stops.remove(index)
  }
}
