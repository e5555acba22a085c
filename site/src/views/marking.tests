// Marking a leg as flown, on the shuttle.
import test_tabs { BrowserTab, css, open_tab, wait }
import ../rules/samples { at }
import ../rules/sheet { Entry, Report, Sheet }
import ../rules/shuttle { entry, short_day, shuttle }
import ./pages { enter, latest, open_with, question, report, saved, steps, times, verdict }

with test_tabs

const button = css(".flown button")

fn route(tab: BrowserTab) -> Text { tab.texts(css(".route")).join("") }

fn legs_flown(tab: BrowserTab) -> List<Text> { tab.texts(css("[data-field=legs] > :first-child")) }

fn why_not(tab: BrowserTab) -> List<Text> { tab.texts(css("#cannot-mark")) }

fn delay_notice(tab: BrowserTab) -> Text { tab.texts(css("#delay-grew")).join("") }

const handover_before_leg_2: List<Text> = [
  "Call Cal by 14:00 to replace Ana in OPO before leg 2, reporting at 17:00.",
  "Ana's duty ends in OPO at 17:05.",
  "Depart at 15:50. Duty ends in OPO at 20:25.",
]

test "one press moves the flight on, and one Undo brings it all back" {
  tab = open_with(shuttle())
  before = saved(tab)
  expect why_not(tab) == []
  tab.click("Mark OPO → MAD as flown")
  expect (route(tab), times(tab)) == ("MAD → OPO → LIS → OPO", ["13:40", "11:50", "15:50"])
  expect (legs_flown(tab), latest(tab)) == (["3", "1", "–"], "12:25")
  expect (tab.value("Delay"), delay_notice(tab)) == ("4 h", "")
  expect (steps(tab), question(tab)) == (handover_before_leg_2, "Nothing more to ask")
  expect saved(tab).sheet.standbys() == shuttle().standbys() and saved(tab).shelf == []
  tab.click("Undo")
  expect (route(tab), legs_flown(tab)) == ("OPO → MAD → OPO → LIS → OPO", ["2", "0", "–"])
  expect latest(tab) == "10:45" and saved(tab) == before and tab.is_disabled("Undo")
}

test "every leg but the last can be marked, and that's saved" {
  tab = open_with(shuttle())
  tab.click("Mark OPO → MAD as flown")
  tab.click("Mark MAD → OPO as flown")
  expect (times(tab)[2], latest(tab)) == ("17:30", "14:05")
  expect steps(tab)[0]
    == "Call Cal by 14:00 to replace Ana in OPO before leg 1, reporting at 17:00."
  tab.click("Mark OPO → LIS as flown")
  for _ in 0..2 {
    expect (route(tab), times(tab)[2], latest(tab)) == ("LIS → OPO", "19:10", "15:45")
    expect (legs_flown(tab), verdict(tab)) == (["5", "3", "–"], "No")
    expect pages.note(tab)[2] == "Recommended: Stand the crew down."
    expect tab.is_disabled("Mark LIS → OPO as flown")
    expect why_not(tab) == ["The last leg can't be marked."]
    tab.reload()
  }
}

test "the schedule moves by the marked leg's own length, and the flight's time on the ground" {
  var sheet = Sheet { ..shuttle(), turnaround: 25 }
  sheet.stops[0].flying = 95
  tab = open_with(sheet)
  tab.click(button)
  expect (times(tab), latest(tab)) == (["13:40", "12:10", "16:10"], "12:55")
  expect steps(tab)[0].ends_with("reporting at 17:05.")
}

test "a running clock runs on, through marking and Undo" {
  tab = open_with(shuttle())
  tab.click("Start the clock")
  wait(100m)
  tab.click(button)
  expect (times(tab), tab.value("Delay")) == (["15:20", "11:50", "16:00"], "4 h 10 min")
  expect steps(tab)
    == ["Drop OPO → LIS and LIS → OPO.", "Depart at 16:00. Duty ends in OPO at 17:15."]
  wait(41m)
  expect (times(tab), latest(tab)) == (["16:01", "11:50", "16:01"], "12:25")
  tab.click("Undo")
  wait(1m)
  expect (times(tab), latest(tab)) == (["16:02", "10:10", "16:02"], "10:45")
}

test "with no base, a standby with no airport stays where the leg left from" {
  var sheet = Sheet { ..shuttle(), base: "" }
  sheet.people.push(Entry { ..entry(4, "Dee", :cabin_crew, :on_standby(60)), airport: "LIS" })
  tab = open_with(sheet)
  expect steps(tab)[0] == "Drop OPO → LIS and LIS → OPO."
  tab.click(button)
  expect steps(tab) == handover_before_leg_2
  tab.click("Flight and crew")
  fields = ["Leaving from", "Scheduled", "Airport of standby 1", "Airport of standby 2"]
  expect fields.map(field => tab.value(field)) == ["MAD", "11:50", "OPO", "LIS"]
  tab.click("Undo")
  expect fields.map(field => tab.value(field)) == ["OPO", "10:10", "", "LIS"]
}

test "the leg counts for the crew as listed, though a standby was recommended for it" {
  var sheet = shuttle()
  sheet.people[2].post = :on_standby(0)
  tab = open_with(sheet)
  expect steps(tab)[0].contains("to replace Ana in OPO before leg 1,")
  tab.click(button)
  expect legs_flown(tab) == ["3", "1", "–"] and saved(tab).sheet.standbys() == sheet.standbys()
  expect steps(tab)[0]
    == "Call Cal by 17:00 to replace Ana in OPO before leg 2, reporting at 17:00."
}

test "answers about rest still count, and are still warned of" {
  var sheet = shuttle()
  sheet.answer(1, :rest, :known(11 * 60 + 30))
  sheet.answer(2, :rest, :unknown)
  tab = open_with(sheet)
  tab.click(button)
  expect latest(tab) == "11:55"
  expect tab.texts(css(".warnings li"))
    == ["Ana rested 11 h 30 min, short of the full 12 h.", "It isn't known how long Ben rested."]
}

test "a leg can't be marked until the whole crew has a report time" {
  tab = open_tab("/")
  tab.click("New flight")
  tab.click("Add a leg")
  tab.click("On to the interview")
  report(tab, "06:00", 0)
  expect tab.is_disabled("Mark ? → ? as flown")
  expect why_not(tab) == ["It can be marked once everyone on the crew has a report time."]
  report(tab, "06:00", 0)
  expect tab.is_enabled("Mark ? → ? as flown") and why_not(tab) == []
}

test "nor can it with no crew, or if someone's count is full" {
  tab = open_with(Sheet { ..shuttle(), people: shuttle().standbys() })
  expect tab.is_disabled(button) and why_not(tab) == ["It can be marked once there's a crew."]
  var sheet = shuttle()
  sheet.people[1].post = :on_duty(Report { time: 13 * 60, legs_flown: 99 })
  full = open_with(sheet)
  expect full.is_disabled(button)
  expect why_not(full) == ["Someone has flown 99 legs, and no more can be counted."]
}

test "someone whose report was entered ahead of time isn't taken to have reported yesterday" {
  tab = open_with(shuttle())
  tab.click("Ben, reported: 13:00")
  report(tab, "13:55", 0)
  tab.click("Start the clock")
  wait(each(0m, 100m))
  tab.click(button)
  expect tab.is_visible("Ben, reported: 13:55") and latest(tab) == "12:25"
}

test "a double click marks one leg, and each press of a key marks another" {
  tab = open_with(Sheet { ..shuttle(), stops: shuttle().stops[..3] })
  tab.double_click(button)
  expect route(tab) == "MAD → OPO → LIS"
  tab.press_in(button, "enter")
  expect route(tab) == "OPO → LIS"
}

test "two tabs mark a leg each, and neither can undo the other's" {
  tab = open_with(shuttle())
  other = open_tab("/")
  tab.click("Mark OPO → MAD as flown")
  other.click("Mark MAD → OPO as flown")
  expect [tab, other].all(it => legs_flown(it) == ["4", "2", "–"])
  expect tab.is_disabled("Undo")
}

test "the button fits a phone, however long the airports' names are" {
  tab = open_with(shuttle())
  tab.resize(320, 800)
  tab.click("Flight and crew")
  enter(tab, "Leaving from", "Francisco Sá Carneiro")
  enter(tab, "Destination of leg 1", "Llanfairpwllgwyngyllgogerychwyrndrobwllllantysilio")
  expect not tab.overflows_horizontally(css("html, .flown, .flown button"))
}

// Once the first leg is marked, the second is scheduled at 15:50, and Ana can leave until 16:15.
fn there_and_back() -> Sheet { short_day(2, ana: Report { time: at(5), legs_flown: 1 }) }

test "after a leg that landed late, the next waits for its time on the ground" {
  (now, delay, expected, answer) = each(
    (at(15, 10), "0 min", "15:50", "Yes"),
    (at(15, 35), "25 min", "16:15", "Yes"),
    (at(15, 36), "26 min", "16:16", "No"),
    (at(16), "50 min", "16:40", "No"),
  )
  tab = open_with(there_and_back())
  tab.click("Start the clock")
  wait(1m * (now - at(13, 40)))
  tab.click(button)
  expect (tab.value("Delay"), times(tab)[1], times(tab)[2]) == (delay, "15:50", expected)
  expect (latest(tab), verdict(tab)) == ("16:15", answer)
  expect delay_notice(tab)
    == if delay == "0 min" {
      ""
    } else {
      "The delay is now {delay}, to allow for time on the ground."
    }

  tab.click("Undo")
  expect (route(tab), tab.value("Delay"), delay_notice(tab)) == ("OPO → MAD → OPO", "0 min", "")
  expect tab.is_disabled("Undo")
}

test "a leg can't have left before the last of the crew reported" {
  var sheet = there_and_back()
  sheet.people[1].post = :on_duty(Report { time: at(15), legs_flown: 0 })
  tab = open_with(sheet)
  tab.click(button)
  expect (tab.value("Delay"), times(tab)) == ("50 min", ["13:40", "15:50", "16:40"])
  expect delay_notice(tab).starts_with("The delay is now 50 min,")
  enter(tab, "Delay", "1 h")
  expect delay_notice(tab) == ""
}

test "a leg can be marked until the delay would pass 12 h" {
  tab = open_with(Sheet { ..shuttle(), now: at(23, 9), elapsed: at(23, 9) - at(13, 40) })
  tab.click("Start the clock")
  wait(1m)
  tab.click(button)
  expect tab.value("Delay") == "12 h"
  tab.click("Undo")
  wait(1m)
  expect times(tab)[0] == "23:11" and tab.is_disabled(button)
  expect why_not(tab) == ["It can't be marked, since the delay would pass 12 h."]
}

test "a leg that's marked after midnight leaves the reports on yesterday, and so does Undo" {
  var sheet = Sheet {
    ..short_day(2, ana: Report { time: at(17), legs_flown: 2 }),
    now: at(23, 20),
    scheduled: at(23, 30),
  }

  sheet.people[1].post = :on_duty(Report { time: at(22), legs_flown: 0 })
  tab = open_with(sheet)
  expect latest(tab) == "01:05 tomorrow"
  tab.click("Start the clock")
  wait(85m)
  tab.click(button)
  expect (times(tab), tab.value("Delay")) == (["00:45", "01:10", "01:25"], "15 min")
  expect latest(tab) == "02:45"
  reports = ["Ana, reported: 17:00 yesterday", "Ben, reported: 22:00 yesterday"]
  expect reports.all(it => tab.is_visible(it))
  tab.click("Undo")
  expect (times(tab), tab.value("Delay")) == (["00:45", "23:30 yesterday", "00:45"], "0 min")
  expect latest(tab) == "01:05" and reports.all(it => tab.is_visible(it))
}
