import test_tabs { BrowserTab, css, open_tab }
import ../rules/examples { Example }
import ../rules/samples { at }
import ../rules/sheet { Entry, Report, Sheet }
import ../rules/shuttle { shuttle }
import ./pages { latest, open_with, other_rules, steps, working }

with test_tabs

fn row(tab: BrowserTab, name: Str) -> List<Text> {
  tab.texts(css("tr:has([aria-label^='{name},']) .cell > *"))
}

test "a row shows each answer, what it takes off, and the limit that's left" {
  tab = open_with(Example.past_midnight.sheet())
  expect row(tab, "Yaiza Medina").join(" | ")
    == "Yaiza Medina | Captain | 17:50 | Allows 12 h | 2 | −1 h 30 min for 5 in all | Unknown | −2 h | 40 h | 0 of 2 used | 8 h 30 min"
  expect row(tab, "Dani Rocha").join(" | ")
    == "Dani Rocha | Standby cabin crew | 00:10 tomorrow if called | Allows 11 h | – | −30 min for 3 in all | Not asked | −2 h | Not asked | −1 h | Not asked | 7 h 30 min"
}

test "an unknown rest can be filled in later" {
  tab = open_with(Example.past_midnight.sheet())
  tab.click("Yaiza Medina, rest: Unknown")
  pages.answer_exactly(tab, "11h05")
  expect tab.count(css("dialog")) == 0
  expect (latest(tab), pages.verdict(tab)) == ("00:30 tomorrow", "Yes")
}

test "a report can be corrected, and a correction can be abandoned" {
  tab = open_with(Example.no_allowance.sheet())
  tab.click("Sami Haddad, legs flown: 2")
  tab.type("Reported at", "09:00")
  tab.click("Cancel")
  tab.click("Sami Haddad, reported: 07:40")
  expect (tab.value("Reported at"), tab.value("Legs flown since")) == ("07:40", "2")
  tab.type("Legs flown since", "1")
  tab.press("enter")
  expect latest(tab) == "16:55"
}

test "answering out of turn moves the interview on" {
  tab = open_tab("/")
  tab.click("Inês Carvalho, rest: Not asked")
  tab.click(css("dialog button", text: "12 h or more"))
  expect pages.question(tab).contains("Inês Carvalho on duty in the 7 days")
  expect tab.is_visible("Inês Carvalho, rest: 12 h or more")
}

test "each quick answer about extensions records its own number" {
  tab = open_with(Example.past_midnight.sheet())
  var shown = "1 of 2 used"
  for (button, used) in [("Two", 2), ("None", 0), ("One", 1)] {
    tab.click("Oskar Weiss, extensions: {shown}")
    tab.click(button)
    shown = "{used} of 2 used"
    expect row(tab, "Oskar Weiss").has(shown)
  }
}

test "the working follows the rulebook" {
  var sheet = Example.no_allowance.sheet()
  sheet.answer(1, :rest, :or_better(11 * 60))
  sheet.answer(1, :week, :or_better(50 * 60))
  sheet.answer(2, :rest, :known(10 * 60 + 43))
  sheet.answer(2, :week, :known(50 * 60 + 9))
  tab = open_with(sheet, rules: other_rules)
  expect row(tab, "Moira Buchan").join(" | ")
    == "Moira Buchan | Captain | 09:10 | Allows 12 h 30 min | 1 | 11 h or more | 50 h or less | 0 of 4 used | 12 h 30 min"
  expect row(tab, "Sami Haddad").join(" | ")
    == "Sami Haddad | First officer | 07:40 | Allows 12 h 30 min | 2 | −25 min for 4 in all | 10 h 43 min | −17 min | 50 h 9 min | −9 min | 2 of 4 used | 11 h 39 min"
}

test "a standby's working is for the departure that's recommended" {
  tab = open_tab("/")
  expect steps(tab)[1].ends_with("reporting at 14:55.")
  expect tab.count(css(".cell span", text: "14:55 if called")) == 2
}

test "an exact answer isn't shown as a round one, nor a round one as exact" {
  var sheet = Example.no_allowance.sheet()
  sheet.answer(1, :rest, :known(12 * 60))
  sheet.answer(2, :rest, :or_better(11 * 60))
  tab = open_with(sheet)
  expect tab.is_visible("Moira Buchan, rest: 12 h")
  expect tab.is_visible("Sami Haddad, rest: 11 h or more")
}

test "if legs are dropped, a standby's working is for the plan, and the crew's is for every leg" {
  var sheet = shuttle()
  sheet.people[0].post = :on_duty(Report { time: at(5), legs_flown: 2 })
  sheet.people[1].post = :on_duty(Report { time: at(7, 30), legs_flown: 2 })
  sheet.people[2] = Entry { ..sheet.people[2], airport: "MAD", post: :on_standby(0) }
  tab = open_with(sheet)
  expect latest(tab) == "09:45"
  expect steps(tab)[..2] == [
    "Drop OPO → LIS and LIS → OPO.",
    "Call Cal by 15:20 to replace Ana in MAD before leg 2, reporting at 15:20.",
  ]
  expect working(tab, "Cal") == "15:20 if called | Allows 12 h | – | To fly leg 2 | 12 h"
  expect working(tab, "Ana") == "05:00 | Allows 13 h | 2 | −2 h for 6 in all | 11 h"
  expect working(tab, "Ben") == "07:30 | Allows 13 h | 2 | −2 h for 6 in all | 11 h"
}

test "if the crew is stood down, a standby's working is for the expected departure" {
  var sheet = Sheet { ..shuttle(), delay: at(8) }
  sheet.people[2].role = :first_officer
  tab = open_with(sheet)
  expect pages.verdict(tab) == "No"
  expect working(tab, "Cal") == "17:40 if called | Allows 12 h | – | −1 h for 4 in all | 11 h"
}

test "only what hasn't been asked is dimmed, and there's no working until the crew has reported" {
  var sheet = shuttle()
  sheet.people[1].post = :on_duty(none)
  sheet.answer(1, :rest, :unknown)
  sheet.answer(3, :week, :not_asked)
  tab = open_with(sheet)
  expect tab.count(css(".unasked")) == 2
  for label in ["Ben, reported: Not asked", "Cal, week: Not asked"] {
    expect tab.count(css(".unasked[aria-label='{label}']")) == 1
  }

  expect ["Ana", "Ben", "Cal"].map(name => working(tab, name))
    == ["06:00 | 2 | –", "Not asked | – | –", "– | – | –"]
}
