import test_tabs { BrowserTab, css, open_tab }
import ../rules/examples { Example }
import ../rules/sheet { Sheet }
import ./pages { open_with, vouch_for_pilots }

with test_tabs

// The times that one stretch of a person's lane stands for.
fn stretch(tab: BrowserTab, lane: Int, name: Str) -> Text? {
  tab.attribute(css(".lane:nth-child({lane + 1}) .track > {name}"), "title")
}

test "each person has their own last departure, marked if it could still improve" {
  tab = open_tab("/")
  vouch_for_pilots(tab)
  expect tab.texts(css(".lane .last > *")) == [
    "14:25", "40 min over", "15:15", "10 min spare",
    "16:25 at worst", "1 h 20 min spare", "18:00 at worst", "2 h 55 min spare",
  ]
}

test "a lane shows the limit, the doubt, the legs and the overrun" {
  tab = open_tab("/")
  tab.click("12 h or more")
  expect stretch(tab, 1, ".allowed") == "05:45–16:45"
  expect stretch(tab, 1, ".open") == "16:45–17:45"
  expect stretch(tab, 1, ".worked") == "05:45–13:40"
  expect stretch(tab, 1, ":nth-child(1 of .leg)") == "15:05–16:15"
  expect stretch(tab, 1, ":nth-child(2 of .leg)") == "16:55–18:10"
  expect stretch(tab, 1, ".over") == "16:45–18:25"
}

test "a stretch is drawn where the axis says that it is" {
  tab = open_tab("/")
  expect tab.texts(css(".ticks span"))
    == ["05:00", "08:00", "11:00", "14:00", "17:00", "20:00", "23:00"]

  // The axis runs for 20 hours, so a minute is a 1200th of it.
  track = tab.bounding_box(css(".lane:nth-child(2) .track"))
  over = tab.bounding_box(css(".lane:nth-child(2) .over"))
  expect ((over.x - track.x) / track.width * 1200.0).round() == 585.0
  expect (over.width / track.width * 1200.0).round() == 220.0
}

test "the recommended day shows the extension" {
  tab = open_tab("/")
  vouch_for_pilots(tab)
  tab.click("As recommended")
  expect stretch(tab, 1, ".extension") == "17:45–18:25"
  expect tab.count(css(".track .over")) == 0 and tab.is_visible("Extended 40 min")
}

test "the recommended day shows the standby, and leaves out a dropped leg" {
  replaced = open_with(Example.no_allowance.sheet())
  replaced.click("As recommended")
  expect replaced.texts(css(".lane:nth-child(3) .who > *")) == ["Noor Aziz", "For Sami Haddad"]
  expect stretch(replaced, 2, ".duty") == "16:45–20:30"
  shortened = open_with(Example.past_midnight.sheet())
  shortened.click("As recommended")
  expect shortened.texts(css(".lane:nth-child(2) .leg")) == ["TFN", "SPC"]
  expect shortened.texts(css(".lane:nth-child(2) .last > *")) == ["01:10 tomorrow", "40 min spare"]
}

test "someone who leaves at their last minute isn't over" {
  tab = open_with(Sheet { ..Example.no_allowance.sheet(), delay: 55 })
  expect tab.texts(css(".lane:nth-child(3) .last > *")) == ["16:25", "0 min spare"]
}

// Moira may leave until 18:25. Yaiza's limit is half an hour later for the leg that's dropped.
test "the recommended day counts the hold and the dropped leg" {
  held = open_with(Example.no_allowance.sheet())
  held.click("As recommended")
  expect held.texts(css(".lane:nth-child(2) .last > *")) == ["18:25", "1 h 10 min spare"]
  shortened = open_with(Example.past_midnight.sheet())
  expect stretch(shortened, 1, ".allowed") == "17:50–02:20"
  shortened.click("As recommended")
  expect stretch(shortened, 1, ".allowed") == "17:50–02:50"
}

test "each leg's times and each person's limit are written out" {
  tab = open_tab("/")
  tab.click("12 h or more")
  expect tab.texts(css(".schedule"))
    == ["OPO → MAD 15:05–16:15, then MAD → OPO 16:55–18:10. Duty ends at 18:25."]
  expect tab.texts(css(".lane:nth-child(2) .span"))
    == ["From 05:45, with a limit of 16:45, or 17:45 at best"]
}

test "every time that a mouse can find on the timeline can be read without one" {
  tab = open_with(each(Example.all).sheet())
  tab.click(each("As rostered", "As recommended"))
  written = tab.texts(css("[aria-label='Duty timeline'], .board .times")).join(" ")
  for lane in 1..=tab.count(css(".lane")) {
    for place in 1..=tab.count(css(".lane:nth-child({lane + 1}) .track > [title]")) {
      hover = stretch(tab, lane, ":nth-child({place} of [title])") else panic("it has a title")
      for time in hover.split_text("–") { expect (time, written.contains(time)) == (time, true) }
    }
  }
}
