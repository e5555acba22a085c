// What the page does, and leaves alone, as the minutes go by.
import random
import test_tabs { BrowserTab, css, open_tab, wait }
import ../rules/clock { digits, full_day, hour, time_text }
import ./pages {
  enter, latest, new_flight, note, open_example, question, report, steps, times, verdict, vouch_for,
}

with test_tabs

// It's 13:40. Both pilots have 12 h 30 min from 05:00 and 3 h 15 min of work, which gives 14:15.
fn tight_flight() -> BrowserTab {
  tab = new_flight("3 h")
  for _ in 0..2 { report(tab, "05:00", 2) }
  vouch_for(tab, ["Captain", "First officer"])
  tab
}

test "a page that's left open says No from the minute after the latest departure" {
  tab = tight_flight()
  expect (latest(tab), verdict(tab)) == ("14:15", "Yes")
  wait(35m)
  expect (verdict(tab), note(tab)[3]) == ("Yes", "Depart at 14:15. Duty ends in ? at 17:30.")
  wait(1m)
  expect (latest(tab), verdict(tab)) == ("14:15", "No")
  expect note(tab)[2] == "Recommended: Stand the crew down."
  tab.click("Undo")
  expect tab.is_visible("First officer, extensions: Not asked")
  expect times(tab) == ["14:16", "14:10", "14:16"]
}

type Absence = left_open | hidden | closed | under_earlier_flights | replaced_until_undo

fn bring_back(tab: BrowserTab, name: Str = "Unnamed flight") {
  tab.click("Earlier flights")
  tab.click(css("[role=menuitem]", showing: "{name},"))
}

// Leaves the flight alone for a while, and gives the tab that shows it afterwards.
fn leave(tab: BrowserTab, absence: Absence, time: Duration) -> BrowserTab {
  match absence {
    :left_open => {}
    :hidden => tab.hide()
    :closed => tab.close()
    :under_earlier_flights | :replaced_until_undo => open_example(tab, "Fog at Porto")
  }

  wait(time)
  match absence {
    :left_open => {}
    :hidden => tab.show()
    :closed => return open_tab("/")
    :under_earlier_flights => bring_back(tab)
    :replaced_until_undo => tab.click("Undo")
  }

  tab
}

test "however a flight is left, and at whatever hour, only the time now moves" {
  set_time_limit(120s)
  seed = each(0..15)
  var rng = random.new(seed)
  absence = Absence.all[seed % 5]
  start = [rng.below(full_day), full_day - rng.between(1, 20), rng.below(20)][seed % 3]
  (scheduled, reported) = (start - rng.below(12 * hour), start - rng.below(9 * hour))
  last = start + rng.between(1, 20)

  // The leg is just long enough for `last` to be the latest departure.
  limit = match clock.time_of_day(reported) / hour {
    5..=13 => 13 * hour
    14..=19 => 12 * hour
    else => 11 * hour
  }

  leg = "{reported + limit - 15 - last} min"
  var tab = new_flight(leg, now: digits(start), scheduled: digits(scheduled)), now = start
  for _ in 0..2 { report(tab, digits(reported), 1) }
  vouch_for(tab, ["Captain", "First officer"])
  longest = if absence is :left_open | :hidden { 20 } else { 400 * full_day }
  for minutes in [last - start, 1, rng.between(1, longest)] {
    tab = leave(tab, absence, 1m * minutes)
    now += minutes
    midnight = now / full_day * full_day
    expect times(tab) == [now, scheduled, now].map(time => time_text(time - midnight))
    expect latest(tab) == time_text(last - midnight)
    expect verdict(tab) == if now <= last { "Yes" } else { "No" }
  }
}

test "a flight that's left for a day is yesterday's, and still gets a No after 60" {
  absence = each(Absence.closed, Absence.under_earlier_flights)
  tab = leave(tight_flight(), absence, 24h)
  expect times(tab) == ["13:40", "14:10 yesterday", "13:40"]
  expect (latest(tab), verdict(tab)) == ("14:15 yesterday", "No")
  expect tab.is_visible("Captain, reported: 05:00 yesterday")
  later = leave(tab, absence, 24h * 59)
  expect (latest(later), verdict(later)) == ("14:15 60 days ago", "No")
}

test "a flight that comes back too late doesn't say Yes even for a moment" {
  tab = tight_flight()
  other = open_tab("/")
  open_example(tab, "Fog at Porto")
  wait(1h)
  is_undone = each(true, false)
  always(
    () => verdict(tab) != "Yes" and verdict(other) != "Yes",
    () => {
      if is_undone { tab.click("Undo") } else { bring_back(tab) }
    },
  )
  expect (verdict(tab), verdict(other)) == ("No", "No")
}

test "standbys get their notice from the time now, and a half-typed name is left alone" {
  tab = tight_flight()
  pages.add_standby(tab, 1, "Captain")
  pages.add_standby(tab, 2, "First officer")
  other = open_tab("/")
  other.click("Flight and crew")
  wait(36m)
  other.type("Name of standby 1", "Hen")
  for (now, reporting, departure, finish) in [
    ("14:16", "15:01", "15:31", "18:46"), ("14:20", "15:05", "15:35", "18:50"),
  ] {
    expect steps(tab) == [
      "Call Standby captain 3 by {now} to replace Captain in ? before leg 1, reporting at {reporting}.",
      "Call Standby first officer 4 by {now} to replace First officer in ? before leg 1, reporting at {reporting}.",
      "Depart at {departure}, after holding for 1 h 15 min. Duty ends in ? at {finish}.",
    ]
    wait(4m)
  }

  expect other.value("Name of standby 1") == "Hen" and other.is_focused("Name of standby 1")
  expect tab.is_enabled("Undo")
}

test "typing the time now reads every time afresh, and Undo gives back the clock that ran on" {
  tab = leave(tight_flight(), :closed, 24h)
  tab.click("Flight and crew")
  enter(tab, "Time now", "14:00")
  wait(5m)
  expect (times(tab), latest(tab)) == (["14:05", "14:10", "14:10"], "14:15")
  expect tab.value("Time now") == "14:05"
  tab.click("Undo")
  expect times(tab) == ["13:45", "14:10 yesterday", "13:45"]
}

// The device's clock starts just after 09:00.
test "a time that's taken from the device reads every time afresh, and keeps step with it" {
  tab = leave(tight_flight(), :closed, 24h + 30s)
  tab.click("Flight and crew")
  tab.click("Take the time now from this device")
  expect (times(tab), latest(tab)) == (["09:00", "14:10", "14:10"], "14:15")
  wait(30s)
  expect times(tab)[0] == "09:01"
}

test "a time that's entered later is read by the time then, but “Same as” keeps its day" {
  first = new_flight("1 h")
  report(first, "05:00", 2)
  tab = leave(first, :closed, 24h)
  tab.click("Same as Captain: 05:00, 2 legs")
  tab.click("Captain, reported: 05:00 yesterday")
  report(tab, "06:00", 2)
  expect tab.is_visible("Captain, reported: 06:00")
  expect tab.is_visible("First officer, reported: 05:00 yesterday")
  tab.click("Flight and crew")
  enter(tab, "Scheduled", "15:00")
  expect times(tab) == ["13:40", "15:00", "15:00"]
}

fn clock_shows(tab: BrowserTab) -> Text { "{times(tab)[0]}. {tab.texts(css("#clock")).join("")}" }

test "an example's clock is stopped, and starts and stops at the time shown, in every tab" {
  (tab, other) = (open_tab("/"), open_tab("/"))
  wait(1h)
  expect clock_shows(tab) == "13:40. The clock is stopped."
  tab.click("Start the clock")
  wait(10m)
  expect [tab, other].all(it => clock_shows(it) == "13:50. The clock is running.")
  other.click("Stop the clock")
  wait(1h)
  tab.reload()
  expect clock_shows(tab) == "13:50. The clock is stopped."
  tab.click("Start the clock")
  wait(1m)
  expect clock_shows(other) == "13:51. The clock is running."
}

test "setting the time now doesn't start a stopped clock" {
  tab = open_tab("/")
  tab.click("Flight and crew")
  tab.click("Take the time now from this device")
  enter(tab, "Time now", "14:00")
  wait(5m)
  expect clock_shows(tab) == "14:00. The clock is stopped."
}

test "flights that were saved before there was a clock open with it stopped" {
  flight = `{"flight":"Tern 5","now":820,"scheduled":850,"delay":0,"origin":"OPO","turnaround":40,`
    + `"stops":[{"id":1,"airport":"MAD","flying":180}],"people":[{"id":1,"name":"Ada",`
    + `"role":"captain","post":{"on_duty":{"time":300,"legs_flown":2}}}]}`
  tab = open_tab("/")
  tab.store(
    :local,
    "desk",
    `{"sheet":` + flight + `,"shelf":[` + flight.replace("Tern 5", "Tern 6") + "]}",
  )
  tab.reload()
  wait(1h)
  expect (clock_shows(tab), latest(tab)) == ("13:40. The clock is stopped.", "11:15")
  bring_back(tab, name: "Tern 6")
  wait(1h)
  expect (clock_shows(tab), latest(tab)) == ("13:40. The clock is stopped.", "11:15")
}

test "Undo neither starts a clock, stops it, nor turns it back" {
  tab = open_tab("/")
  tab.click("12 h or more")
  tab.click("45 h or less")
  tab.click("Start the clock")
  wait(10m)
  tab.click("Undo")
  expect clock_shows(tab) == "13:50. The clock is running."
  tab.click("45 h or less")
  tab.click("Stop the clock")
  wait(10m)
  for _ in 0..2 { tab.click("Undo") }
  expect clock_shows(tab) == "13:50. The clock is stopped."
  expect tab.is_visible("Inês Carvalho, rest: Not asked") and tab.is_disabled("Undo")
}

test "a clock that was started runs on when Undo puts its flight aside, or brings it back" {
  tab = open_tab("/")
  tab.click("12 h or more")
  open_example(tab, "No extensions left")
  bring_back(tab, name: "Tern 412")
  tab.click("Start the clock")
  wait(10m)
  tab.click("Undo")
  expect clock_shows(tab) == "16:05. The clock is stopped."
  wait(10m)
  if each(true, false) { tab.click("Undo") } else { bring_back(tab, name: "Tern 412") }
  expect clock_shows(tab) == "14:00. The clock is running."
}

test "Undo doesn't give an example the clock of a copy that was started" {
  tab = open_tab("/")
  tab.click("Start the clock")
  open_example(tab, "Fog at Porto")
  tab.click("New flight")
  wait(10m)
  tab.click("Undo")
  expect clock_shows(tab) == "13:40. The clock is stopped."
  tab.click("Undo")
  expect clock_shows(tab) == "13:50. The clock is running."
}

test "a minute passing leaves any field as it's being typed" {
  (section, field) = each(
    ("Interview", "Reported at"),
    ("Interview", "Delay"),
    ("Flight and crew", "Time now"),
    ("Flight and crew", "Scheduled"),
    ("Flight and crew", "Flight name"),
    ("Rulebook", "Full rest"),
  )
  tab = new_flight("1 h")
  tab.click(section)
  tab.type(field, "9:1")
  wait(1m)
  expect (times(tab)[0], tab.value(field), tab.is_focused(field)) == ("13:41", "9:1", true)
}

test "the field for the time now keeps still while it's in use, and keeps what it refused" {
  tab = new_flight("1 h")
  tab.click("Flight and crew")
  tab.focus("Time now")
  wait(1m)
  expect tab.value("Time now") == "13:40"
  tab.focus("Scheduled")
  expect (tab.value("Time now"), times(tab)[0]) == ("13:41", "13:41")
  enter(tab, "Time now", "9:1")
  wait(1m)
  expect tab.value("Time now") == "9:1" and tab.has_text(css(".field small"), "It's still 13:42.")
}

test "the time now that's typed is taken, though a minute has passed since it was shown" {
  tab = new_flight("1 h")
  tab.click("Flight and crew")
  tab.type("Time now", "13:40")
  wait(1m)
  tab.press("enter")
  expect times(tab)[0] == "13:40"
  wait(1m)
  expect tab.value("Time now") == "13:41"
}

test "typing the time that's already shown reads it afresh" {
  tab = leave(new_flight("1 h"), :closed, 24h)
  tab.click("Flight and crew")
  field = each("Time now", "Scheduled")
  tab.type(field, tab.value(field))
  tab.press(each("enter", "tab"))
  expect times(tab) == ["13:40", "14:10", "14:10"]
}

// It's 14:15, and the captain will need an extension from the next minute.
fn asking_the_first_officer() -> BrowserTab {
  tab = new_flight("3 h", now: "14:15")
  for _ in 0..2 { report(tab, "05:00", 2) }
  for answer in ["12 h or more", "45 h or less"] { tab.click(answer) }
  tab
}

test "the interview follows the time, and keeps the focus" {
  tab = asking_the_first_officer()
  expect question(tab) == "How long did First officer rest before this duty?"
  wait(1m)
  expect question(tab) == "How many extensions has Captain had in the last 28 days?"
  expect tab.is_focused(css(".interview"))
}

test "a question that's being answered stays, though another comes first or it stops mattering" {
  tab = asking_the_first_officer()
  tab.type("Or exactly", "13")
  wait(1m)
  expect tab.value("Or exactly") == "13" and tab.is_focused("Or exactly")
  expect tab.texts(css(".to-come li"))
    == ["Captain: extensions", "First officer: the last 7 days and extensions"]
  tab.press("enter")
  expect tab.is_visible("First officer, rest: 13 h")
  tab.focus("One")
  wait(1h)
  expect tab.is_focused("One") and tab.is_visible("No longer needed")
  tab.click("Undo")
  expect question(tab) == "How long did First officer rest before this duty?"
}

test "a minute passing leaves a dialog open, and as it was" {
  tab = tight_flight()
  tab.click("Captain, reported: 05:00")
  tab.type("Reported at", "05:3")
  wait(36m)
  expect verdict(tab) == "No"
  expect tab.value("Reported at") == "05:3" and tab.is_focused("Reported at")
}

test "a drag goes on through a minute passing, and is still undone in one step" {
  tab = open_tab("/")
  tab.click("Start the clock")
  slider = css("input[type=range]")
  tab.point_at(slider, 200.0, 15.0)
  tab.pointer_down()
  midway = tab.value("Delay")
  wait(1m)
  tab.point_at(slider, 400.0, 15.0)
  tab.pointer_up()
  expect midway != "55 min" and tab.value("Delay") != midway
  tab.click("Undo")
  expect times(tab) == ["13:41", "14:10", "15:05"] and tab.is_disabled("Undo")
}
