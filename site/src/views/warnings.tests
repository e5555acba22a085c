// What whoever signs for the flight is told about its crew.
import test_tabs { BrowserTab, css }
import ../rules/examples { Example }
import ../rules/history { Answer }
import ../rules/rulebook { Rulebook }
import ./pages { latest, new_flight, note, report, verdict, vouch_for, warnings }

with test_tabs

fn correct_rest(tab: BrowserTab, name: Str, answer: Str) {
  tab.click(css("[aria-label^='{name}, rest:']"))
  if answer == "Don't know" {
    tab.click(css("dialog button", text: answer))
  } else {
    pages.enter(tab, css("dialog input"), answer)
  }
}

// Both have 13 h from 13:00, less 2 h for their rest and 1 h 15 min of work.
test "a Yes comes with a warning for a captain with no rest, and for rest that nobody knows" {
  tab = new_flight("1 h")
  for _ in 0..2 { report(tab, "13:00", 0) }
  vouch_for(tab, ["Captain", "First officer"])
  correct_rest(tab, "Captain", "0")
  correct_rest(tab, "First officer", "Don't know")
  expect (latest(tab), verdict(tab)) == ("22:45", "Yes")
  expect note(tab)[4..] == [
    "Warning: Captain rested 0 min, short of the full 12 h.",
    "Warning: It isn't known how long First officer rested.",
  ]
  expect warnings(tab) == [
    "2 warnings: see the recommendation",
    "Captain rested 0 min, short of the full 12 h.",
    "It isn't known how long First officer rested.",
  ]
  for name in ["Captain", "First officer"] { correct_rest(tab, name, "12") }
  expect note(tab).size == 4 and warnings(tab) == []
  tab.click("Flight and crew")
  for place in 1..=2 { tab.type("Role of crew member {place}", "Cabin crew") }
  tab.click("Interview")
  expect (latest(tab), verdict(tab)) == ("00:45 tomorrow", "Yes")
  expect note(tab)[4..] == ["Warning: The crew has no captain."]
  expect warnings(tab) == ["1 warning: see the recommendation", "The crew has no captain."]
}

test "a standby's short rest is warned of, but not someone who's replaced or was never asked" {
  tab = new_flight("3 h", now: "14:16")
  report(tab, "05:00", 2)
  report(tab, "13:00", 0)
  pages.add_standby(tab, 1, "Captain")
  vouch_for(tab, ["Captain", "Standby captain 3"])
  correct_rest(tab, "Captain", "11:59")
  correct_rest(tab, "Standby captain 3", "4")
  expect note(tab)[3..] == [
    "Call Standby captain 3 by 14:16 to replace Captain in ? before leg 1, reporting at 15:01.",
    "Depart at 15:31, after holding for 1 h 15 min. Duty ends in ? at 18:46.",
    "Warning: Standby captain 3 rested 4 h, short of the full 12 h.",
  ]
  expect warnings(tab)[1..] == ["Standby captain 3 rested 4 h, short of the full 12 h."]
}

test "“Don't know” is warned of under any rulebook, and a round answer under none" {
  (rest, hours, count) = each((Answer.unknown, 0, 1), (Answer.or_better(12 * 60), 13, 0))
  var sheet = Example.past_midnight.sheet()
  sheet.answer(1, :rest, rest)
  tab = pages.open_with(sheet, rules: Rulebook { full_rest: hours * 60 })
  expect tab.count(css(".warnings li")) == count
}
