// Which day a report is taken to be on, and how a flight waits for one that's still to come.
import test_tabs
import ./pages { latest, new_flight, note, report, verdict, vouch_for }

with test_tabs

// Both have 13 h from 13:45, less 1 h 15 min of work.
test "a crew that reports in five minutes can fly" {
  tab = new_flight("1 h")
  for _ in 0..2 { report(tab, "13:45", 0) }
  vouch_for(tab, ["Captain", "First officer"])
  expect (verdict(tab), latest(tab)) == ("Yes", "01:30 tomorrow")
  expect note(tab)[3] == "Depart at 14:10. Duty ends in ? at 15:25."
}
