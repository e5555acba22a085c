// What becomes of text that a field refuses.
import test_tabs { BrowserTab, css, open_tab, wait }
import ../rules/samples { at }
import ../rules/sheet { Report }
import ../rules/shuttle { short_day, shuttle }
import ./pages {
  enter, latest, number_fields, open_example, open_form, open_with, saved, steps, verdict,
}

with test_tabs

const complaint = css(".field [role=alert]")

fn open_section(tab: BrowserTab) -> Text {
  tab.texts(css("[role=tab][aria-selected=true]")).join("")
}

test "a mistyped length keeps the form open until it's corrected" {
  tab = open_with(short_day(1, ana: Report { time: at(5), legs_flown: 2 }))
  onward = each("On to the interview", "Interview")
  tab.click("Flight and crew")
  tab.type("Length of leg 1", "3.30")
  tab.click(onward)
  expect open_section(tab) == "Flight and crew" and tab.value("Length of leg 1") == "3.30"
  expect tab.texts(complaint)
    == ["Enter a length such as 1:15, from 10 min to 24 h. It's still 1 h."]
  tab.type("Length of leg 1", "3:30")
  tab.click(onward)
  expect (open_section(tab), latest(tab), verdict(tab)) == ("Interview", "13:45", "No")
}

test "a mistyped rule keeps the rulebook open until Escape puts the old one back" {
  tab = open_form("Rulebook", shuttle())
  tab.type("Limit for the day", "11.5")
  tab.click("Interview")
  expect open_section(tab) == "Rulebook" and tab.count(complaint) == 1
  tab.press("escape")
  expect tab.value("Limit for the day") == "13 h" and tab.count(complaint) == 0
  tab.click("Interview")
  expect (open_section(tab), latest(tab)) == ("Interview", "10:45") and tab.is_disabled("Undo")
  tab.click("Rulebook")
  tab.type("Limit for the day", "11:30")
  tab.click("Interview")
  expect (open_section(tab), latest(tab)) == ("Interview", "09:15")
}

test "the note can't be copied while the delay is refused, and the page says why" {
  tab = open_with(short_day(1))
  enter(tab, "Delay", "4.00")
  expect tab.is_disabled("Copy as a note")
  expect tab.texts(css("#cannot-copy")) == ["No note until the delay can be read."]
  (ending, expected) = each(("typing", "18:10"), ("sliding", "18:10"), ("escape", "14:10"))
  match ending {
    "typing" => enter(tab, "Delay", "4:00")
    "sliding" => tab.type("Slide the delay", "240")
    else => tab.press("escape")
  }

  expect tab.count(css("#cannot-copy")) == 0 and tab.count(complaint) == 0
  expect pages.note(tab)[0] == "Tern 7 is expected to leave OPO at {expected}."
}

test "no field of either form can be left behind with text that's refused, by any way out" {
  set_time_limit(120s)
  (section, fields) = each(("Flight and crew", 8), ("Rulebook", 18))
  tab = open_with(shuttle())
  before = saved(tab)
  tab.click(section)
  labels = number_fields(tab)
  expect labels.size == fields
  for label in labels {
    shown = tab.value(label)
    for way_out in [
      "Interview",
      "Flight and crew",
      "Rulebook",
      "On to the interview",
      "left",
      "right",
    ] {
      is_key = way_out == "left" or way_out == "right"
      if way_out == section or not (is_key or tab.is_visible(way_out)) { continue }
      tab.type(label, "1,5")
      if is_key { tab.press_in(section, way_out) } else { tab.click(way_out) }
      expect (label, way_out, open_section(tab)) == (label, way_out, Text(section))
      expect tab.is_focused(label) and tab.value(label) == "1,5" and tab.count(complaint) == 1
      tab.press("escape")
      expect tab.value(label) == shown and tab.count(complaint) == 0
    }
  }

  tab.click("Interview")
  expect open_section(tab) == "Interview" and saved(tab) == before
}

test "trying to leave brings the field and its whole complaint onto the screen" {
  set_time_limit(120s)
  (width, height) = each((320, 568), (390, 800), (1280, 600))
  (section, way_out) = each(("Flight and crew", "On to the interview"), ("Rulebook", "Interview"))
  tab = open_with(shuttle())
  tab.resize(width, height)
  tab.click(section)
  for label in number_fields(tab) {
    tab.type(label, "1,5")
    tab.click(way_out)
    for box in [tab.bounding_box(label), tab.bounding_box(complaint)] {
      is_across = box.x >= 0.0 and box.x + box.width <= F64(width) + 0.5
      is_down = box.y >= -0.5 and box.y + box.height <= F64(height) + 0.5
      expect (label, is_across, is_down) == (label, true, true)
    }

    tab.press("escape")
  }
}

test "each of several refused entries has to be dealt with, however long it's left" {
  tab = open_with(shuttle())
  tab.click("Start the clock")
  tab.click("Flight and crew")
  labels = ["Time now", "Length of leg 3", "Notice for standby 1"]
  for label in labels { tab.type(label, "1,5") }
  for label in labels {
    wait(1m)
    tab.click("Interview")
    expect open_section(tab) == "Flight and crew" and tab.is_focused(label)
    tab.press("escape")
  }

  tab.click("Interview")
  expect open_section(tab) == "Interview" and tab.count(css(".toast")) == 0
}

test "a refused delay holds no tab, and the note still waits for it" {
  tab = open_with(shuttle())
  tab.type("Delay", "4.00")
  for section in ["Flight and crew", "Rulebook", "Interview"] {
    tab.click(section)
    expect open_section(tab) == section
  }

  expect tab.is_disabled("Copy as a note")
}

test "going straight from the delay to the note copies it only if the delay can be read" {
  tab = open_with(short_day(1))
  tab.resize(each(320, 1280), 900)
  (button, panel) = (css("[aria-label=Recommendation] button"), css("[aria-label=Recommendation]"))
  height = tab.bounding_box(panel).height
  for typed in ["4.00", "4:00"] {
    tab.type("Delay", typed)
    tab.point_at(button, 20.0, 10.0)
    tab.pointer_down()
    tab.pointer_up()
    if typed == "4.00" {
      expect tab.copied() is none and tab.bounding_box(panel).height == height
    }
  }

  expect (tab.copied() else "").starts_with("Tern 7 is expected to leave OPO at 18:10.")
}

test "if anything else takes refused text away, the page says so, and nothing is held any longer" {
  (section, label, button) = each(
    ("Flight and crew", "Length of leg 1", "Mark OPO → MAD as flown"),
    ("Flight and crew", "Scheduled", "Mark OPO → MAD as flown"),
    ("Flight and crew", "Length of leg 2", "Remove leg 2"),
    ("Flight and crew", "Notice for standby 1", "Remove standby 1"),
    ("Flight and crew", "Length of leg 2", "Examples"),
    ("Rulebook", "Full rest", "Examples"),
    ("Rulebook", "Full rest", "New flight"),
    ("Interview", "Delay", "New flight"),
  )
  tab = open_with(shuttle())
  clicking = if each(true, false) { tab } else { open_tab("/") }
  for it in [clicking, tab] { it.click(section) }
  enter(tab, label, "1,5")
  if button == "Examples" {
    open_example(clicking, "No extensions left")
  } else {
    clicking.click(button)
  }

  expect tab.count(css(".toast", showing: "{label}: “1,5” couldn't be read, and wasn't used.")) == 1
  tab.click("Interview")
  expect open_section(tab) == "Interview" and tab.count(complaint) == 0
  expect tab.count(css("#cannot-copy")) == 0
}

test "restoring the rules takes refused text only from a field whose value it changes" {
  tab = open_form("Rulebook", shuttle())
  for typed in ["1 h", "x"] { enter(tab, "Longest hold", typed) }
  enter(tab, "Full rest", "")
  tab.click("Restore the original rules")
  expect (tab.value("Longest hold"), tab.value("Full rest")) == ("1 h 30 min", "")
  expect tab.count(css(".toast")) == 1
  expect tab.has_text(css(".toast"), "Longest hold: “x” couldn't be read, and wasn't used.")
  tab.click("Interview")
  expect open_section(tab) == "Rulebook" and tab.is_focused("Full rest")
  tab.press("escape")
  expect tab.value("Full rest") == "12 h"
  tab.click("Interview")
  expect open_section(tab) == "Interview" and tab.count(css(".toast")) == 1
}

test "a refused correction holds nothing up, and goes with no notice" {
  tab = open_with(shuttle())
  pages.open_report(tab, "Ana")
  enter(tab, "Reported at", "25:00")
  expect tab.texts(css("dialog [role=alert]")) == ["Enter a 24-hour time, such as 06:45."]
  tab.click("Cancel")
  expect tab.count(css(".toast")) == 0 and tab.is_disabled("Undo")
  expect pages.note(tab)[1] == "Latest departure: 10:45, set by Ana."
  tab.click("Rulebook")
  expect open_section(tab) == "Rulebook"
}

test "so does a refused answer, and its question is put again" {
  tab = open_tab("/")
  pages.answer_exactly(tab, "ten")
  expect tab.count(css(".question [role=alert]")) == 1
  tab.click("Rulebook")
  expect open_section(tab) == "Rulebook" and tab.count(css(".toast")) == 0
  tab.click("Interview")
  expect pages.question(tab) == "How long did Inês Carvalho rest before this duty?"
  expect tab.value("Or exactly") == "" and tab.count(css(".question [role=alert]")) == 0
}

test "the field that's brought into view is the one that has waited longest since it refused" {
  tab = open_form("Rulebook", shuttle())
  for label in ["Longest hold", "Full rest", "Longest hold"] { enter(tab, label, "x") }
  for _ in 0..2 {
    tab.click("Interview")
    expect tab.is_focused("Full rest")
  }
}

test "the notice names the text that was refused, and text that was only being typed gets none" {
  tab = open_form("Flight and crew", shuttle())
  other = open_tab("/")
  enter(tab, "Scheduled", "x")
  tab.type("Scheduled", "xy")
  other.click("Mark OPO → MAD as flown")
  expect tab.value("Scheduled") == "11:50" and tab.has_text(css(".toast"), "Scheduled: “x” ")
  tab.type("Scheduled", "z")
  other.click("Mark MAD → OPO as flown")
  expect tab.value("Scheduled") == "13:30" and tab.count(css(".toast")) == 1
}

fn asks_for_a_unit(tab: BrowserTab) -> Bool {
  tab.texts(complaint).join("").starts_with("Give a unit, “h” or “min”, as in 1 h 30 min.")
}

test "a delay with no unit is refused if it could be meant as anything but minutes" {
  tab = open_with(short_day(1))
  for typed in ["4", "12", "100", "130", "0230"] {
    enter(tab, "Delay", typed)
    expect (typed, saved(tab).sheet.delay) == (typed, 0)
    expect asks_for_a_unit(tab) and tab.is_disabled("Copy as a note")
  }

  for (typed, minutes) in [
    ("13", 13), ("0", 0), ("99", 99), ("4 min", 4), ("130 min", 130), ("4h", 240),
  ] {
    enter(tab, "Delay", typed)
    expect (typed, Int(saved(tab).sheet.delay), tab.count(complaint)) == (typed, minutes, 0)
  }

  expect (pages.times(tab)[2], verdict(tab)) == ("18:10", "No")
}

test "so is a standby's notice, but rest is still in hours" {
  tab = open_form("Flight and crew", shuttle())
  enter(tab, "Notice for standby 1", "3")
  expect asks_for_a_unit(tab) and saved(tab).sheet == shuttle()
  enter(tab, "Notice for standby 1", "3 h")
  tab.click("Interview")
  expect steps(tab)[0].starts_with("Call Cal by 14:00 ")
  tab.click("Ben, rest: 12 h or more")
  pages.answer_exactly(tab, "9")
  expect tab.is_visible("Ben, rest: 9 h")
}

test "no field for a length takes a plain 4 as anything but hours, or a plain 130 at all" {
  set_time_limit(120s)
  (section, lengths) = each(("Flight and crew", 6), ("Rulebook", 12))
  tab = open_form(section, shuttle())
  labels = number_fields(tab).filter(it => tab.value(it).has('h') or tab.value(it).has('m'))
  expect labels.size == lengths
  for label in labels {
    enter(tab, label, "4")
    expect (label, tab.value(label))
      == (label, Text(if asks_for_a_unit(tab) { "4" } else { "4 h" }))
    enter(tab, label, "130")
    expect tab.count(complaint) == 1
    enter(tab, label, "4 h")
    expect tab.count(complaint) == 0
  }
}
