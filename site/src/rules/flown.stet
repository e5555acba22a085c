// Marking a flight's first leg as flown, so that the day goes on from where it landed.
import ./airport { Airport }
import ./clock { Elapsed, Time }
import ./rulebook { max_count }
import ./sheet { Entry, Report, Sheet }

// Why the first leg can't be marked. A count that's already `max_count` has no room for it.
pub type Obstacle = last_leg | no_crew | not_reported | too_many_legs

pub fn obstacle(sheet: Sheet) -> Obstacle? {
  if sheet.stops.size == 1 { return :last_leg }
  if sheet.crew().is_empty() { return :no_crew }
  if sheet.people.any(entry => entry.post == :on_duty(none)) { return :not_reported }
  if sheet.people.any(entry => entry.report()?.legs_flown == max_count) { return :too_many_legs }
  none
}

// `id` is the stop that the leg lands at. Nothing is done if that leg isn't first any more, as when
// another tab has just marked it.
pub fn mark(sheet: Sheet, id: Int) -> Sheet {
  leg = sheet.stops[0]
  if leg.id != id or obstacle(sheet) is not none { return sheet }
  scheduled = sheet.scheduled_time() + leg.flying + sheet.turnaround
  Sheet {
    ..sheet,
    scheduled: clock.time_of_day(scheduled),
    scheduled_read_at: sheet.elapsed_at(scheduled),
    origin: leg.airport,
    stops: sheet.stops[1..],
    people: sheet.people.map(entry => after_leg(sheet, entry)),
  }
}

fn after_leg(sheet: Sheet, entry: Entry) -> Entry {
  if entry.report() is some(report) {
    // With a leg flown, a report that was still to come would otherwise be read as yesterday's.
    read_at = sheet.elapsed_at(sheet.report_time(report))
    counted = Report { ..report, legs_flown: report.legs_flown + 1, read_at }
    return Entry { ..entry, post: :on_duty(counted) }
  }

  // With no place, a standby can join the first leg, and so would travel along with the aircraft.
  has_no_place = Airport(sheet.base).is_blank() and Airport(entry.airport).is_blank()
  if has_no_place and not Airport(sheet.origin).is_blank() {
    Entry { ..entry, airport: sheet.origin }
  } else {
    entry
  }
}
