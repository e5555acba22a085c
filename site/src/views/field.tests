// What becomes of text that a field refuses.
import test_tabs { BrowserTab, css }
import ../rules/samples { at }
import ../rules/sheet { Report }
import ./pages { enter, latest, open_with, verdict }
import ./places { short_day, shuttle }

with test_tabs

const complaint = css(".field [role=alert]")

fn open_section(tab: BrowserTab) -> Text {
  tab.texts(css("[role=tab][aria-selected=true]")).join("")
}

test "a mistyped length keeps the form open until it's corrected" {
  tab = open_with(short_day(1, ana: Report { time: at(5), legs_flown: 2 }))
  onward = each("On to the interview", "Interview")
  tab.click("Flight and crew")
  tab.type("Length of leg 1", "3.30")
  tab.click(onward)
  expect open_section(tab) == "Flight and crew" and tab.value("Length of leg 1") == "3.30"
  expect tab.texts(complaint)
    == ["Enter a length such as 1:15, from 10 min to 24 h. It's still 1 h."]
  tab.type("Length of leg 1", "3:30")
  tab.click(onward)
  expect (open_section(tab), latest(tab), verdict(tab)) == ("Interview", "13:45", "No")
}

test "a mistyped rule keeps the rulebook open until Escape puts the old one back" {
  tab = open_with(shuttle())
  tab.click("Rulebook")
  tab.type("Limit for the day", "11.5")
  tab.click("Interview")
  expect open_section(tab) == "Rulebook" and tab.count(complaint) == 1
  tab.press("escape")
  expect tab.value("Limit for the day") == "13 h" and tab.count(complaint) == 0
  tab.click("Interview")
  expect (open_section(tab), latest(tab)) == ("Interview", "10:45") and tab.is_disabled("Undo")
  tab.click("Rulebook")
  tab.type("Limit for the day", "11:30")
  tab.click("Interview")
  expect (open_section(tab), latest(tab)) == ("Interview", "09:15")
}

test "the note can't be copied while the delay is refused, and the page says why" {
  tab = open_with(short_day(1))
  enter(tab, "Delay", "4.00")
  expect tab.is_disabled("Copy as a note")
  expect tab.texts(css("#cannot-copy")) == ["No note until the delay can be read."]
  (ending, expected) = each(("typing", "18:10"), ("sliding", "18:10"), ("escape", "14:10"))
  match ending {
    "typing" => enter(tab, "Delay", "4:00")
    "sliding" => tab.type("Slide the delay", "240")
    else => tab.press("escape")
  }

  expect tab.count(css("#cannot-copy")) == 0 and tab.count(complaint) == 0
  expect pages.note(tab)[0] == "Tern 7 is expected to leave OPO at {expected}."
}
