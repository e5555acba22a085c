// Which day a report is taken to be on, and how a flight waits for one that's still to come.
import test_tabs { BrowserTab, css, open_tab, wait }
import ./pages { enter, latest, new_flight, note, report, times, verdict, vouch_for }

with test_tabs

// Both have 13 h from 13:45, less 1 h 15 min of work.
test "a crew that reports in five minutes can fly" {
  tab = new_flight("1 h")
  for _ in 0..2 { report(tab, "13:45", 0) }
  vouch_for(tab, ["Captain", "First officer"])
  expect (verdict(tab), latest(tab)) == ("Yes", "01:30 tomorrow")
  expect note(tab)[3] == "Depart at 14:10. Duty ends in ? at 15:25."
}

fn waiting(tab: BrowserTab) -> List<Text> { tab.texts(css("#waiting")) }

// The first officer has 12 h from 15:00, which ends a quarter of an hour after the captain's 13 h.
test "a flight waits for the last to report, and says so only while that's what holds it" {
  tab = new_flight("1 h")
  for _ in 0..2 { report(tab, "13:45", 0) }
  vouch_for(tab, ["Captain", "First officer"])
  expect waiting(tab) == []
  tab.click("First officer, reported: 13:45")
  report(tab, "15:00", 0)
  expect (times(tab)[2], latest(tab)) == ("15:00", "01:30 tomorrow")
  expect waiting(tab) == ["It waits for First officer to report at 15:00."]
  expect note(tab) == [
    "The flight is expected to leave ? at 15:00. It waits for First officer to report at 15:00.",
    "Latest departure: 01:30 tomorrow, set by Captain.",
    "Recommended: Go ahead.",
    "Depart at 15:00. Duty ends in ? at 16:15.",
  ]
  enter(tab, "Delay", "49")
  expect waiting(tab).size == 1
  enter(tab, "Delay", "50")
  expect (times(tab)[2], waiting(tab).size) == ("15:00", 0)
}

test "everyone who ties for the last to report is named, past midnight too, until they have" {
  tab = new_flight("1 h", now: "23:58", scheduled: "23:30")
  for _ in 0..2 { report(tab, "00:01", 0) }
  pages.add_standby(tab, 1, "Captain")
  expect waiting(tab) == ["It waits for Captain and First officer to report at 00:01 tomorrow."]
  wait(2m)
  expect waiting(tab) == ["It waits for Captain and First officer to report at 00:01."]
  wait(1m)
  expect waiting(tab) == []
}

test "a report is still to come for up to four hours, and only with no legs flown" {
  (time, legs_flown, shown) = each(
    ("13:40", 0, "13:40"),
    ("17:40", 0, "17:40"),
    ("17:41", 0, "17:41 yesterday"),
    ("13:40", 1, "13:40"),
    ("13:45", 1, "13:45 yesterday"),
  )
  tab = new_flight("1 h")
  expect tab.has_text(css(".question"), "up to and including 4 h from now is still to come")
  report(tab, time, legs_flown)
  expect tab.is_visible("Captain, reported: {shown}")
}

test "yesterday's report stays yesterday's as the clock runs up to it" {
  var tab = new_flight("1 h")
  report(tab, "17:41", 0)
  for (time, now) in [(1m, "13:41"), (4h, "17:41")] {
    tab.close()
    wait(time)
    tab = open_tab("/")
    expect times(tab)[0] == now and tab.is_visible("Captain, reported: 17:41 yesterday")
  }
}
