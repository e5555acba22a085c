import test_tabs { css, open_tab, role }
import ../rules/examples
import ../rules/history { History }
import ../rules/sheet { Report }
import ./pages { answer_exactly, latest, open_with, other_rules, question, saved, verdict }

with test_tabs

test "the interview asks the two pilots what matters, and leaves the cabin crew alone" {
  tab = open_tab("/")
  expect question(tab) == "How long did Inês Carvalho rest before this duty?"
  tab.click("12 h or more")
  expect question(tab) == "How long was Inês Carvalho on duty in the 7 days before this one?"
  expect tab.is_focused(css("#question"))
  answer_exactly(tab, "45:07")
  expect question(tab) == "How many extensions has Inês Carvalho had in the last 28 days?"
  tab.click("One")
  expect (latest(tab), verdict(tab)) == ("12:15", "Too soon to say")
  expect question(tab) == "How long did Tomás Reyes rest before this duty?"
  tab.click("12 h or more")
  tab.click("45 h or less")
  expect question(tab) == "Nothing more to ask"
  expect (latest(tab), verdict(tab)) == ("14:18", "Yes, with an extension")
  expect tab.is_visible(
    "There was no need to ask Maya Okafor and Jonas Lind about earlier duties or rest."
  )
}

test "rest that nobody knows earns nothing, and isn't asked about again" {
  tab = open_tab("/")
  tab.click("Don't know")
  expect latest(tab) == "11:25"
  expect tab.texts(css("#restriction"))[0].ends_with("as late as 12:25.")
  expect question(tab) == "How long did Tomás Reyes rest before this duty?"
}

test "an answer that can't be read is refused, and one that's half typed goes no further" {
  tab = open_tab("/")
  answer_exactly(tab, each("", "ten", "10.5", "200:00"))
  expect tab.texts(role(:alert)) == ["Enter a length such as 10:30, from 0 min to 168 h."]
  expect latest(tab) == "11:25"
  tab.click("12 h or more")
  expect tab.value("Or exactly") == "" and tab.count(role(:alert)) == 0
}

test "a double click answers only one question" {
  tab = open_tab("/")
  tab.double_click("Don't know")
  expect question(tab) == "How long did Tomás Reyes rest before this duty?"
}

test "a new crew is asked when they reported, and may share an answer" {
  tab = open_with(examples.blank(12 * 60))
  expect question(tab) == "When did Captain report for duty?"
  tab.type("Reported at", "25:00")
  tab.click("Answer")
  expect tab.texts(role(:alert)) == ["Enter a 24-hour time, such as 06:45."]
  tab.type("Reported at", "0615")
  tab.click("Answer")
  expect tab.texts(role(:alert)) == ["Say how many legs have been flown, which may be 0."]
  tab.type("Legs flown since", "2")
  tab.click("Answer")
  expect latest(tab) == "––:––" and tab.value("Reported at") == ""
  tab.click("Same as Captain: 06:15, 2 legs")

  // That's 06:15 and 13 h, less 30 min for a third leg, 3 h for the unknowns and 1 h 15 min of
  // work.
  expect latest(tab) == "14:30" and verdict(tab) == "Yes"
  expect tab.is_visible("Only affects the latest departure")
}

test "answers can be undone, and outlast a reload" {
  tab = open_tab("/")
  expect tab.is_disabled("Undo")
  tab.click("12 h or more")
  tab.click("Don't know")
  tab.click("Undo")
  tab.reload()
  expect question(tab) == "How long was Inês Carvalho on duty in the 7 days before this one?"
}

test "two tabs share one interview, and neither can undo the other's answer" {
  (first, second) = (open_tab("/"), open_tab("/"))
  first.click("12 h or more")
  second.click("45 h or less")
  expect question(first) == "How many extensions has Inês Carvalho had in the last 28 days?"
  expect first.is_disabled("Undo") and not second.is_disabled("Undo")
}

test "the questions to come are listed, and go as they stop mattering" {
  tab = open_tab("/")
  expect tab.texts(css(".to-come li"))
    == ["Inês Carvalho: the last 7 days and extensions", "Tomás Reyes: rest and the last 7 days"]
  for label in ["12 h or more", "45 h or less", "None", "12 h or more"] { tab.click(label) }
  expect tab.texts(css(".to-come li")) == ["Nothing else."]
}

test "a finished interview points out what's still unknown" {
  tab = open_with(examples.Example.past_midnight.sheet())
  expect tab.has_text(css("#unknowns"), "counted at its worst: rest for Yaiza Medina.")
}

test "the questions and their quick answers follow the rulebook" {
  tab = open_with(examples.Example.fog.sheet(), rules: other_rules)
  expect tab.has_text(css(".question"), "Under 11 h takes up to 1 h 40 min off their limit")
  tab.click("11 h or more")
  expect tab.has_text(css(".question"), "Over 50 h takes up to 40 min off their limit.")
  tab.click("50 h or less")
  expect tab.has_text(css(".question"), "The allowance is 4.")
  answer_exactly(tab, "3")
  expect saved(tab).sheet.people[0].history
    == History { rest: :or_better(11 * 60), week: :or_better(50 * 60), extensions: :known(3) }
}

test "a count that's out of range is refused" {
  tab = open_tab("/")
  for label in ["12 h or more", "45 h or less"] { tab.click(label) }
  answer_exactly(tab, each("-1", "100", "1:30"))
  expect tab.texts(role(:alert)) == ["Enter a whole number from 0 to 99."]
  expect saved(tab).sheet.people[0].history.extensions == :not_asked
}

// Noor would report at 16:45 and has 12 h. With a second leg of 7 h, she'd finish at 02:40, which
// leaves 2 h 5 min in hand: enough for an unknown rest or an unknown week, but not for both.
test "a standby's “Don't know” counts at its worst, as anyone's does" {
  var sheet = examples.Example.no_allowance.sheet()
  sheet.people.retain(entry => entry.id == 2 or entry.id == 5)
  sheet.stops[1].flying = 7 * 60
  tab = open_with(sheet)
  expect tab.texts(css(".interview header h2")) == ["Interview: standby first officer"]
  tab.click("Don't know")
  (week, expected) =
    each(("45 h or less", "Only with a standby"), ("Don't know", "Only part of the day"))
  tab.click(week)
  expect verdict(tab) == expected and saved(tab).sheet.people[1].history.rest == :unknown
  expect tab.has_text(css("#unknowns"), "rest for Noor Aziz")
}

test "“Same as” records just the report that it names" {
  var sheet = examples.blank(12 * 60)
  sheet.people[0].post = :on_duty(Report { time: 23 * 60 + 7, legs_flown: 5 })
  tab = open_with(sheet)
  tab.click("Same as Captain: 23:07, 5 legs")
  expect saved(tab).sheet.people[1].post == sheet.people[0].post
}
