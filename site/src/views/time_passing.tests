// What the page does, and leaves alone, as the minutes go by.
import random
import test_tabs { BrowserTab, css, open_tab, wait }
import ../rules/clock { digits, full_day, hour, time_text }
import ./pages { latest, new_flight, note, open_example, report, times, verdict, vouch_for }

with test_tabs

// It's 13:40. Both pilots have 12 h 30 min from 05:00 and 3 h 15 min of work, which gives 14:15.
fn tight_flight() -> BrowserTab {
  tab = new_flight("3 h")
  for _ in 0..2 { report(tab, "05:00", 2) }
  vouch_for(tab, ["Captain", "First officer"])
  tab
}

test "a page that's left open says No from the minute after the latest departure" {
  tab = tight_flight()
  expect (latest(tab), verdict(tab)) == ("14:15", "Yes")
  wait(35m)
  expect (verdict(tab), note(tab)[3]) == ("Yes", "Depart at 14:15. Duty ends in ? at 17:30.")
  wait(1m)
  expect (latest(tab), verdict(tab)) == ("14:15", "No")
  expect note(tab)[2] == "Recommended: Stand the crew down."
  tab.click("Undo")
  expect tab.is_visible("First officer, extensions: Not asked")
  expect times(tab) == ["14:16", "14:10", "14:16"]
}

type Absence = left_open | hidden | closed | under_earlier_flights | replaced_until_undo

fn bring_back(tab: BrowserTab, name: Str = "Unnamed flight") {
  tab.click("Earlier flights")
  tab.click(css("[role=menuitem]", showing: "{name},"))
}

// Leaves the flight alone for a while, and gives the tab that shows it afterwards.
fn leave(tab: BrowserTab, absence: Absence, time: Duration) -> BrowserTab {
  match absence {
    :left_open => {}
    :hidden => tab.hide()
    :closed => tab.close()
    :under_earlier_flights | :replaced_until_undo => open_example(tab, "Fog at Porto")
  }

  wait(time)
  match absence {
    :left_open => {}
    :hidden => tab.show()
    :closed => return open_tab("/")
    :under_earlier_flights => bring_back(tab)
    :replaced_until_undo => tab.click("Undo")
  }

  tab
}

test "however a flight is left, and at whatever hour, only the time now moves" {
  set_time_limit(120s)
  seed = each(0..15)
  var rng = random.new(seed)
  absence = Absence.all[seed % 5]
  start = [rng.below(full_day), full_day - rng.between(1, 20), rng.below(20)][seed % 3]
  (scheduled, reported) = (start - rng.below(12 * hour), start - rng.below(9 * hour))
  last = start + rng.between(1, 20)

  // The leg is just long enough for `last` to be the latest departure.
  limit = match clock.time_of_day(reported) / hour {
    5..=13 => 13 * hour
    14..=19 => 12 * hour
    else => 11 * hour
  }

  leg = "{reported + limit - 15 - last}"
  var tab = new_flight(leg, now: digits(start), scheduled: digits(scheduled)), now = start
  for _ in 0..2 { report(tab, digits(reported), 1) }
  vouch_for(tab, ["Captain", "First officer"])
  longest = if absence is :left_open | :hidden { 20 } else { 400 * full_day }
  for minutes in [last - start, 1, rng.between(1, longest)] {
    tab = leave(tab, absence, 1m * minutes)
    now += minutes
    midnight = now / full_day * full_day
    expect times(tab) == [now, scheduled, now].map(time => time_text(time - midnight))
    expect latest(tab) == time_text(last - midnight)
    expect verdict(tab) == if now <= last { "Yes" } else { "No" }
  }
}
