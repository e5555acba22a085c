// What whoever signs for the flight is told about its crew.
import test_tabs { BrowserTab, css }
import ./pages { latest, new_flight, note, report, verdict, vouch_for }

with test_tabs

fn correct_rest(tab: BrowserTab, name: Str, answer: Str) {
  tab.click(css("[aria-label^='{name}, rest:']"))
  if answer == "Don't know" {
    tab.click(css("dialog button", text: answer))
  } else {
    pages.enter(tab, css("dialog input"), answer)
  }
}

// Both have 13 h from 13:00, less 2 h for their rest and 1 h 15 min of work.
test "a Yes comes with a warning for a captain with no rest, and for rest that nobody knows" {
  tab = new_flight("1 h")
  for _ in 0..2 { report(tab, "13:00", 0) }
  vouch_for(tab, ["Captain", "First officer"])
  correct_rest(tab, "Captain", "0")
  correct_rest(tab, "First officer", "Don't know")
  expect (latest(tab), verdict(tab)) == ("22:45", "Yes")
  expect note(tab)[4..] == [
    "Warning: Captain rested 0 min, short of the full 12 h.",
    "Warning: It isn't known how long First officer rested.",
  ]
  for name in ["Captain", "First officer"] { correct_rest(tab, name, "12") }
  expect note(tab).size == 4
  tab.click("Flight and crew")
  for place in 1..=2 { tab.type("Role of crew member {place}", "Cabin crew") }
  tab.click("Interview")
  expect (latest(tab), verdict(tab)) == ("00:45 tomorrow", "Yes")
  expect note(tab)[4..] == ["Warning: The crew has no captain."]
}
