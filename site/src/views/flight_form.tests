import test_tabs { css }
import ../rules/examples { Example }
import ./pages { enter, latest, open_form }

with test_tabs

// Sami sets the latest departure here, which starts at 16:25.
const flight = Example.no_allowance.sheet()

test "a longer leg or turnaround brings the latest departure forward" {
  tab = open_form("Flight and crew", flight)
  enter(tab, "Length of leg 2", "57")
  expect latest(tab) == "16:18"
  enter(tab, "Time on the ground between legs", "1h")
  expect latest(tab) == "15:53"
}

test "a new leg costs its own time, a turnaround and half an hour of the limit" {
  tab = open_form("Flight and crew", flight)
  tab.click("Add a leg")
  enter(tab, "Destination of leg 3", "TRD")
  expect latest(tab) == "14:20"
  tab.click("Remove leg 1")
  enter(tab, "Leaving from", "BGO")
  expect tab.texts(css(".route")) == ["BGO → OSL → TRD"]
}

test "there's always one leg, and never more than eight" {
  tab = open_form("Flight and crew", flight)
  tab.click("Remove leg 2")
  expect tab.is_disabled("Remove leg 1")
  for _ in 0..7 { tab.click("Add a leg") }
  expect tab.is_disabled("Add a leg")
}

test "the flight's name and times reach the board" {
  tab = open_form("Flight and crew", flight)
  enter(tab, "Flight name", "Tern 90")
  enter(tab, "Scheduled", "1545")
  enter(tab, "Time now", "16.10")
  expect tab.texts(css(".flight h2, .times dd")) == ["Tern 90", "16:10", "15:45", "17:05"]
}

test "the time now can be taken from the device, in its own zone" {
  tab = test_tabs.open_blank_tab()
  tab.set_time_zone("Asia/Kolkata")
  tab.visit("/")
  tab.click("Flight and crew")
  tab.click("Take the time now from this device")
  expect tab.value("Time now") == clock.digits(Clock.now().ms() / 60_000 + 330)
}

test "an edit changes only its own leg, even after one has been removed and another added" {
  tab = open_form("Flight and crew", flight)
  tab.click("Remove leg 1")
  tab.click("Add a leg")
  enter(tab, "Length of leg 1", "20")
  expect pages.saved(tab).sheet.stops.map(stop => Int(stop.flying)) == [20, 60]
}
