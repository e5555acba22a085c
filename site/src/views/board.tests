import test_tabs { css, open_tab }
import ../rules/examples { Example }
import ../rules/sheet { Report, Sheet }
import ./pages { latest, open_with }

with test_tabs

// Inês reported at 05:45 and has 13 h, less 1 h for four legs. The legs left take 3 h 20 min, which
// gives 14:25. Her rest and her week aren't known, and could cost 3 h.
test "the first screen assumes the worst, and says how much answers could gain" {
  tab = open_tab("/")
  expect tab.texts(css(".route")) == ["OPO → MAD → OPO"]
  expect tab.texts(css(".times dd")) == ["13:40", "14:10", "15:05"]
  expect latest(tab) == "11:25"
  expect tab.texts(css(".flap")) == ["1", "1", "2", "5"]
  expect tab.texts(css("#restriction"))
    == ["Set by Inês Carvalho. Answers could move it as late as 14:25."]
  expect pages.verdict(tab) == "Too soon to say"
}

// Sami reported at 07:40 and has 12 h. The legs left take 3 h 15 min.
test "the verdict turns on the very minute after the latest departure" {
  sheet = Example.no_allowance.sheet()
  on_time = open_with(Sheet { ..sheet, delay: 55 })
  expect (latest(on_time), pages.verdict(on_time)) == ("16:25", "Yes")
  expect on_time.is_visible("There isn't a minute to spare.")
  expect open_with(Sheet { ..sheet, delay: 45 }).is_visible("There's 10 min to spare.")
  late = open_with(Sheet { ..sheet, delay: 56 })
  expect pages.verdict(late) == "Only with a standby"
  expect late.is_visible("The flight is 1 min past the latest departure.")
}

// Yaiza reported at 17:50 and has 12 h, less 1 h 30 min for five legs and 2 h for unknown rest. The
// legs left take 2 h 55 min.
test "times on another day say so" {
  tab = open_with(Sheet { ..Example.past_midnight.sheet(), now: 10 })
  expect tab.texts(css(".times dd")) == ["00:10", "22:45 yesterday", "00:30"]
  expect latest(tab) == "23:25 yesterday"
}

test "there's no time on the board until the crew has reported" {
  tab = open_with(examples.blank(600))
  expect (latest(tab), pages.verdict(tab)) == ("––:––", "Too soon to say")
}

test "everyone who ties for the most restricted is named" {
  var sheet = Example.fog.sheet()
  sheet.people[1].post = copy sheet.people[0].post
  expect open_with(sheet).has_text(css("#restriction"), "Set by Inês Carvalho and Tomás Reyes.")
}

// Maya reported three hours after Inês, which is just what her unasked questions could cost.
test "someone who's never asked isn't said to set the latest departure" {
  var sheet = Sheet { ..Example.fog.sheet(), delay: 0 }
  sheet.people[2].post = :on_duty(Report { time: 8 * 60 + 45, legs_flown: 2 })
  tab = open_with(sheet)
  pages.vouch_for_pilots(tab)
  expect pages.question(tab) == "Nothing more to ask"
  expect tab.texts(css("#restriction")) == ["Set by Inês Carvalho."]
  expect pages.note(tab)[1] == "Latest departure: 14:25, set by Inês Carvalho."
}

test "the margin isn't given as exact while the latest departure isn't" {
  (scheduled, margin) = each(
    (9 * 60, "There's at least 7 h 45 min to spare."),
    (16 * 60 + 45, "There may not be a minute to spare."),
    (20 * 60 + 50, "The flight is up to 4 h 5 min past the latest departure."),
  )
  var sheet = Sheet { ..examples.blank(9 * 60), scheduled }
  sheet.remove_person(2)
  sheet.people[0].post = :on_duty(Report { time: 8 * 60, legs_flown: 0 })
  expect open_with(sheet).texts(css("#margin")) == [Text(margin)]
}
