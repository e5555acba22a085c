import ./clock { full_day, full_week }
import ./examples { Example }
import ./rulebook { Rulebook }
import ./samples { Sort, at, day_of, random_flight }
import ./sheet { Report }
import ./timekeeping

// It's 13:40. The flight is due at 12:40, and has 65 min to MAD and then 40 min on the ground.
const porto = Example.handover.sheet()

fn mark_first(sheet: Sheet) -> Sheet { mark(sheet, sheet.stops[0].id) }

fn counts(sheet: Sheet) -> List<Int> {
  sheet.people.filter_map(entry => entry.report().map(report => Int(report.legs_flown)))
}

fn reports(sheet: Sheet) -> List<Int> {
  sheet.people.filter_map(entry => entry.report().map(report => Int(sheet.report_time(report))))
}

test "the flight goes on from where the leg landed, with one more leg for each of the crew" {
  marked = mark_first(porto)
  expect (marked.origin, marked.stops.map(stop => stop.airport)) == ("MAD", ["OPO", "LIS", "OPO"])
  expect (marked.scheduled_time(), marked.delay, marked.now) == (at(14, 25), 90, at(13, 40))
  expect counts(marked) == [3, 1, 1] and marked.standbys() == porto.standbys()
}

test "a leg that has been marked isn't marked again, and nor is the next in its place" {
  expect mark(mark(porto, 1), 1) == mark(porto, 1)
  expect mark(porto, 2) == porto
}

test "the scheduled departure moves later by the whole of a long leg and a long stop" {
  (flying, turnaround) = each((at(11), 40), (at(13), 40), (full_day, full_week))
  var sheet = Sheet { ..porto, turnaround }
  sheet.stops[0].flying = flying
  expect mark_first(sheet).scheduled_time() == at(12, 40) + flying + turnaround
}

test "a report that was still to come stays on its day, whether or not it has come" {
  var sheet = Sheet { ..porto, running_from: 0 }
  sheet.people[1].post = :on_duty(Report { time: at(17, 40), legs_flown: 0 })
  sheet.people[2].post = :on_duty(Report { time: at(17, 41), legs_flown: 0 })
  marked = mark_first(timekeeping.as_of(sheet, each(0, 240, 300)))
  expect reports(marked) == [at(6), at(17, 40), at(17, 41) - full_day]
}

test "only a standby with no place at all is given the airport that the leg left from" {
  (base, origin, given) =
    each(("", "OPO", "OPO"), ("\u{a0} ", "OPO", "OPO"), ("LIS", "OPO", " "), ("", "  ", " "))
  var sheet = Sheet { ..porto, base, origin }
  sheet.people[4].airport = " "
  expect mark_first(sheet).people.map(entry => entry.airport) == ["", "", "", "FAO", Text(given)]
}

test "a leg that can't be marked is left as it is" {
  var sheet = porto
  expected = each(MarkingObstacle.all)
  match expected {
    :last_leg => sheet.stops.truncate(1)
    :no_crew => sheet.people = porto.standbys()
    :not_reported => sheet.people[2].post = :on_duty(none)
    :too_many_legs => sheet.people[2].post = :on_duty(Report { time: at(6), legs_flown: 99 })
    :too_late => sheet = timekeeping.as_of(Sheet { ..porto, running_from: 0 }, at(12, 6))
  }

  expect obstacle(sheet) == expected and mark_first(sheet) == sheet
}

test "the 99th leg can still be counted" {
  var sheet = porto
  sheet.people[2].post = :on_duty(Report { time: at(6), legs_flown: 98 })
  expect counts(mark_first(sheet)) == [3, 1, 99]
}

test "however many legs are marked, the crew has to be off duty just when it had to before" {
  (start, rules) = random_flight(each(0..100), sort: each(Sort.all))
  var sheet = copy start
  for flown in 1..start.stops.size {
    sheet = mark_first(sheet)
    expect counts(sheet) == counts(start).map(count => count + flown)
    expect must_finish(sheet, rules) == must_finish(start, rules)
  }

  expect obstacle(sheet) == :last_leg
}

fn must_finish(sheet: Sheet, rules: Rulebook) -> List<Int> {
  day = day_of(sheet, rules: rules)
  day.crew.map(person => person.must_finish(rules, day.legs.size))
}
