import test_tabs { BrowserTab, css, open_tab, role }
import ./rules/sheet { Report }
import ./views/pages { enter, latest, open_example, question, steps, verdict }

with test_tabs

test "the README's worked example runs just as it's shown" {
  tab = open_tab("/")
  expect (pages.times(tab), latest(tab)) == (["13:40", "14:10", "15:05"], "11:25")
  for (asked, answer) in [
    ("How long did Inês Carvalho rest", "12 h or more"),
    ("How long was Inês Carvalho on duty", "45 h or less"),
    ("How many extensions has Inês Carvalho had", "None"),
    ("How long did Tomás Reyes rest", "12 h or more"),
    ("How long was Tomás Reyes on duty", "45 h or less"),
  ] {
    expect question(tab).starts_with(asked)
    tab.click(answer)
  }

  expect (question(tab), verdict(tab)) == ("Nothing more to ask", "Yes, with an extension")
  expect pages.note(tab) == [
    "Tern 412 is expected to leave OPO at 15:05.",
    "Latest departure: 14:25, set by Inês Carvalho.",
    "Recommended: Extend duty.",
    "Extend Inês Carvalho by 40 min.",
    "Depart at 15:05. Duty ends in OPO at 18:25.",
  ]
  expect pages.working(tab, "Inês Carvalho") == "05:45 | Allows 13 h | 2 | −1 h for 4 in all | 12 h"
  expect tab.texts(css(".lane .last strong"))[..2] == ["14:25", "15:15"]
}

test "a new flight goes from an empty form to a recommendation" {
  tab = open_tab("/")
  tab.click("New flight")
  for (field, typed) in [
    ("Time now", "18:00"),
    ("Scheduled", "17:30"),
    ("Delay", "45"),
    ("Name of crew member 1", "Ada"),
  ] {
    enter(tab, field, typed)
  }

  tab.click("Remove crew member 2")
  tab.click("On to the interview")
  tab.type("Reported at", "06:00")
  enter(tab, "Legs flown since", "2")
  for label in ["12 h or more", "45 h or less", "None"] { tab.click(label) }

  // That's 06:00 and 12 h 30 min, less 1 h 15 min of work. She needs the whole extension.
  expect (latest(tab), question(tab)) == ("17:15", "Nothing more to ask")
  expect steps(tab)[0] == "Extend Ada by 1 h."
}

test "an example keeps the rulebook, and Undo brings back the flight that it replaced" {
  tab = open_tab("/")
  tab.click("Rulebook")
  enter(tab, "Allowance of extensions", "3")
  open_example(tab, "No extensions left")
  expect verdict(tab) == "Yes, with an extension"
  tab.click("Undo")
  expect tab.is_visible("Tern 412")
}

test "what was half typed for one flight isn't left for the next, however that comes" {
  tab = open_tab("/")
  tab.click("Flight and crew")
  enter(tab, "Flight name", "Tern 1")
  open_example(tab, "Fog at Porto")
  (field, fresh) = each(("Or exactly", ""), ("Delay", "55 min"), ("Length of leg 1", "1 h 10 min"))
  if field == "Length of leg 1" { tab.click("Flight and crew") }
  tab.type(field, "9:1")
  tab.press_in(field, "enter")
  expect tab.value(field) == "9:1"
  match each("this tab", "another tab", "Undo") {
    "this tab" => open_example(tab, "Fog at Porto")
    "another tab" => open_example(open_tab("/"), "Fog at Porto")
    else => tab.click("Undo")
  }

  if field == "Length of leg 1" { tab.click("Flight and crew") }
  expect tab.value(field) == fresh
}

test "a damaged save is reported, and not mistaken for a flight" {
  tab = open_tab("/")
  expect tab.count(role(:alert)) == 0
  tab.store(:local, "desk", `{"sheet": {"now": 9999}}`)
  tab.reload()
  expect tab.has_text(role(:alert), "couldn't be read")
}

test "every tab fits a phone" {
  tab = open_tab("/")
  tab.resize(360, 800)
  open_example(tab, "Past midnight in the islands")
  for section in Section.all {
    tab.click(section.label)
    expect not tab.overflows_horizontally(css("html"))
  }
}

test "clicking and typing at random never breaks the page" {
  set_time_limit(120s)
  tab = open_tab("/")
  tab.click(each("Interview", "Flight and crew", "Rulebook"))
  tab.run_random_steps(60)
}

test "the longest day with a wide-body's crew is worked out" {
  var sheet = Example.fog.sheet()
  for _ in 0..6 { sheet.add_stop() }
  for index in 0..20 {
    report = Report { time: 9 * 60 + 10 * index, legs_flown: 0 }
    sheet.add_person(if index < 12 { :on_duty(report) } else { :on_standby(5 * index) })
  }

  tab = pages.open_with(sheet)
  expect tab.count(css(".lane")) == 16
  expect tab.count(css(".cell[data-field=name]")) == 26
  tab.type("Slide the delay", "20")
  expect tab.texts(css(".expected")) == ["14:30"]
  tab.click("12 h or more")
  expect tab.count(css(".outlook [data-kind]")) > 1
}

test "a correction that's open when another tab changes flight isn't put to someone else" {
  tab = pages.open_with(Example.past_midnight.sheet())
  tab.click("Yaiza Medina, reported: 17:50")
  expect tab.count(css("dialog")) == 1
  open_example(open_tab("/"), "Fog at Porto")
  expect tab.texts(css("dialog h3")) == []
}

test "a flight isn't lost by looking at an example and coming back another day" {
  mine = Sheet { ..Example.no_allowance.sheet(), flight: "Tern 5" }
  tab = pages.open_with(mine)
  open_example(tab, "Fog at Porto")
  tab.reload()
  tab.click("Earlier flights")
  tab.click("Tern 5, from EDI at 15:30")
  expect pages.saved(tab).sheet == mine
}

test "the last ten flights can be brought back, however they were replaced and Undo was lost" {
  set_time_limit(120s)
  tab = open_tab("/")
  other = open_tab("/")
  var entered = List<Sheet>()
  for number in 0..10 {
    tab.click("Flight and crew")
    enter(tab, "Flight name", "Tern {number}")
    entered.push(pages.saved(tab).sheet)
    replacing = if number % 2 == 0 { tab } else { other }
    if number % 3 == 0 {
      replacing.click("New flight")
    } else {
      open_example(replacing, "Fog at Porto")
    }

    if number % 4 == 0 { replacing.reload() }
  }

  for sheet in entered {
    tab.click("Earlier flights")
    tab.click(css("[role=menuitem]", showing: "{sheet.flight},"))
    expect pages.saved(tab).sheet == sheet
  }
}
