// Correcting a report, while the flight may be changing in another tab.
import json
import test_tabs { BrowserTab, css, open_tab }
import ../desk { Saved }
import ../rules/clock
import ../rules/flown
import ../rules/samples { at }
import ../rules/sheet { Report, Sheet }
import ../rules/shuttle { shuttle }
import ./pages { enter, latest, open_report, open_with, saved, steps }

with test_tabs

// When Ana reported and how many legs she has flown, as the table gives them.
fn answers(tab: BrowserTab) -> List<Text> {
  tab.texts(css("[aria-label^='Ana, reported:'], [aria-label^='Ana, legs flown:']"))
}

test "correcting a time keeps a leg that another tab has marked, unless the count is changed too" {
  (typed, legs, last) = each(("", "3", "12:20"), ("4", "4", "11:50"))
  tab = open_with(shuttle())
  other = open_tab("/")
  open_report(tab, "Ana")
  other.click("Mark OPO → MAD as flown")
  tab.type("Reported at", "05:55")
  if typed != "" { tab.type("Legs flown since", typed) }
  tab.click("Answer")
  expect (answers(tab), latest(tab)) == (["05:55", legs], last)
}

test "correcting a count keeps a time that another tab has corrected" {
  tab = open_with(shuttle())
  other = open_tab("/")
  for it in [tab, other] { open_report(it, "Ana") }
  other.type("Reported at", "05:55")
  other.click("Answer")
  tab.type("Legs flown since", "3")
  tab.click("Answer")
  expect (answers(tab), latest(tab)) == (["05:55", "3"], "10:10")
}

table Edit   | opened_by: Str            | field: Str              | typed: Str {
  time       | "Ana, reported: 06:00"    | "Reported at"           | "05:55"
  legs       | "Ana, legs flown: 2"      | "Legs flown since"      | "5"
  rest       | "Ana, rest: 12 h or more" | "Or exactly"            | "9"
  delay      | "Interview"               | "Delay"                 | "5 h"
  name       | "Flight and crew"         | "Name of crew member 1" | "Ada"
  length     | "Flight and crew"         | "Length of leg 4"       | "2 h"
  notice     | "Flight and crew"         | "Notice for standby 1"  | "1 h"
  band_start | "Rulebook"                | "Start of the day"      | "04:00"
  band_limit | "Rulebook"                | "Limit for the day"     | "14"
}

// The one thing that each edit is meant to change.
fn make(change: Edit, edit it: Saved) {
  report = copy it.sheet.people[0].report() else panic("Ana has reported")
  match change {
    :time => it.sheet.people[0].post = :on_duty(Report { ..report, time: at(5, 55), read_at: 0 })
    :legs => it.sheet.people[0].post = :on_duty(Report { ..report, legs_flown: 5 })
    :rest => it.sheet.people[0].history.rest = :known(at(9))
    :delay => it.sheet.delay = at(5)
    :name => it.sheet.people[0].name = "Ada"
    :length => it.sheet.stops[2].flying = at(2)
    :notice => it.sheet.people[2].post = :on_standby(at(1))
    :band_start => it.rules.day.starts = at(4)
    :band_limit => it.rules.day.limit = at(14)
  }
}

test "any edit saves only itself, whatever another tab did meanwhile, even unheard" {
  set_time_limit(120s)
  (mine, is_heard) = (each(Edit.all), each(true, false))
  tab = open_with(shuttle())
  tab.click(mine.opened_by)
  tab.type(mine.field, mine.typed)

  // The other tab marks a leg, and makes every other edit that leaves that leg counted.
  var expected = Saved { sheet: flown.mark(shuttle(), shuttle().stops[0].id) }
  for other in Edit.all {
    if other != mine and other != :legs { make(other, edit expected) }
  }

  tab.store(:local, "desk", json.encode(expected), is_heard: is_heard)
  tab.press("enter")
  make(mine, edit expected)
  expect saved(tab) == expected
}

test "a field follows the flight unless it's been changed, and one that's changed back saves nothing" {
  tab = open_with(shuttle())
  other = open_tab("/")
  open_report(tab, "Ana")
  other.click("Mark OPO → MAD as flown")
  expect tab.value("Legs flown since") == "3"
  tab.type("Legs flown since", "7")
  other.click("Mark MAD → OPO as flown")
  expect tab.value("Legs flown since") == "7"
  tab.type("Legs flown since", "3")
  tab.click("Answer")
  expect answers(tab) == ["06:00", "4"] and tab.is_disabled("Undo")
}

test "a count can still be put back on purpose" {
  tab = open_with(shuttle())
  open_report(tab, "Ana")
  open_tab("/").click("Mark OPO → MAD as flown")
  enter(tab, "Legs flown since", "2")
  expect answers(tab) == ["06:00", "2"]
}

// Ana's report was entered at 13:40, and the clock has since run for this many minutes.
fn open_later(report: Report, minutes: Int) -> BrowserTab {
  var sheet = Sheet { ..shuttle(), now: clock.time_of_day(at(13, 40) + minutes), elapsed: minutes }
  sheet.people[0].post = :on_duty(report)
  tab = open_with(sheet)
  open_report(tab, "Ana")
  tab
}

test "a new count leaves the report on its day, unless the 4-hour rule then calls for another" {
  (time, was, minutes, legs, shown) = each(
    (at(6), 2, at(24), "3", "06:00 yesterday"),
    (at(6), 2, at(24), "0", "06:00 yesterday"),
    (at(13, 55), 0, 100, "1", "13:55"),
    (at(13, 55), 0, at(24), "1", "13:55 yesterday"),
    (at(13, 55), 0, 0, "1", "13:55 yesterday"),
    (at(13, 55), 1, 0, "0", "13:55"),
  )
  tab = open_later(Report { time, legs_flown: was }, minutes)
  enter(tab, "Legs flown since", legs)
  expect answers(tab) == [shown, legs]
}

test "answering with nothing changed saves nothing, but a time that's typed again is read afresh" {
  tab = open_later(Report { time: at(6), legs_flown: 2 }, at(24))
  tab.click("Answer")
  expect answers(tab) == ["06:00 yesterday", "2"] and tab.is_disabled("Undo")
  open_report(tab, "Ana")
  enter(tab, "Reported at", "06:00")
  expect answers(tab) == ["06:00", "2"]
}

test "a report keeps its day through a marked leg and a new count, until its time is typed again" {
  tab = open_with(shuttle())
  open_report(tab, "Ben")
  pages.report(tab, "13:55", 1)
  expect tab.is_visible("Ben, reported: 13:55 yesterday") and latest(tab) == "19:10 yesterday"
  tab.click("Mark OPO → MAD as flown")
  expect latest(tab) == "20:50 yesterday"
  open_report(tab, "Ben")
  enter(tab, "Legs flown since", "0")
  expect tab.is_visible("Ben, reported: 13:55 yesterday") and latest(tab) == "21:50 yesterday"
  open_report(tab, "Ben")
  enter(tab, "Reported at", "13:55")
  expect tab.is_visible("Ben, reported: 13:55") and latest(tab) == "12:25"
}

test "“Same as” copies a count that includes a marked leg, and is undone by itself" {
  tab = open_with(shuttle())
  tab.click("Mark OPO → MAD as flown")
  open_report(tab, "Ben")
  tab.click("Same as Ana: 06:00, 3 legs")
  expect (latest(tab), tab.texts(css("#restriction"))) == ("12:25", ["Set by Ana and Ben."])
  expect steps(tab)
    == ["Drop OPO → LIS and LIS → OPO.", "Depart at 15:50. Duty ends in OPO at 17:05."]
  tab.click("Undo")
  expect tab.is_visible("Ben, reported: 13:00") and tab.is_visible("Ben, legs flown: 1")
  expect tab.texts(css(".route")) == ["MAD → OPO → LIS → OPO"]
}

test "a time that's changed back doesn't undo another tab's correction" {
  tab = open_with(shuttle())
  other = open_tab("/")
  for it in [tab, other] { open_report(it, "Ana") }
  tab.type("Reported at", "07:00")
  enter(other, "Reported at", "05:55")
  enter(tab, "Reported at", "06:00")
  expect answers(tab) == ["05:55", "2"] and tab.is_disabled("Undo")
}

test "a count that's typed again doesn't take back a leg that was marked unheard" {
  tab = open_with(shuttle())
  open_report(tab, "Ana")
  tab.type("Legs flown since", "2")
  marked = Saved { sheet: flown.mark(shuttle(), shuttle().stops[0].id) }
  tab.store(:local, "desk", json.encode(marked), is_heard: false)
  tab.press("enter")
  expect saved(tab) == marked
}
