// What the page does, and leaves alone, as the minutes go by.
import test_tabs { BrowserTab, wait }
import ./pages { latest, new_flight, note, report, times, verdict, vouch_for }

with test_tabs

// It's 13:40. Both pilots have 12 h 30 min from 05:00 and 3 h 15 min of work, which gives 14:15.
fn tight_flight() -> BrowserTab {
  tab = new_flight("3 h")
  for _ in 0..2 { report(tab, "05:00", 2) }
  vouch_for(tab, ["Captain", "First officer"])
  tab
}

test "a page that's left open says No from the minute after the latest departure" {
  tab = tight_flight()
  expect (latest(tab), verdict(tab)) == ("14:15", "Yes")
  wait(35m)
  expect (verdict(tab), note(tab)[3]) == ("Yes", "Depart at 14:15. Duty ends in ? at 17:30.")
  wait(1m)
  expect (latest(tab), verdict(tab)) == ("14:15", "No")
  expect note(tab)[2] == "Recommended: Stand the crew down."
  tab.click("Undo")
  expect tab.is_visible("First officer, extensions: Not asked")
  expect times(tab) == ["14:16", "14:10", "14:16"]
}
