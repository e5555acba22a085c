import test_tabs { BrowserTab, css, open_tab }
import ../rules/examples { Example }
import ../rules/history { Answer, History }
import ../rules/rulebook { Rulebook }
import ../rules/samples
import ../rules/sheet { Entry, Report, Sheet }
import ./pages { answer_exactly, note, open_with, other_rules, steps, vouch_for_pilots }

with test_tabs

fn chosen(tab: BrowserTab) -> List<Text> { tab.texts(css(".chosen h3")) + steps(tab) }

fn others(tab: BrowserTab) -> List<Text> { tab.texts(css(".others dd")) }

test "a rested captain is extended, and the costlier ways are listed" {
  tab = open_tab("/")
  expect tab.is_visible("Assumes the worst of open questions")
  vouch_for_pilots(tab)
  expect not tab.is_visible("Assumes the worst of open questions")
  expect chosen(tab) == [
    "Extend duty",
    "Extend Inês Carvalho by 40 min.",
    "Depart at 15:05. Duty ends in OPO at 18:25.",
  ]

  // Holding for Henrik would take Tomás over his limit too, and his allowance isn't known.
  expect others(tab) == [
    "No. Over the limit: Inês Carvalho by 40 min.",
    "Possible, but more disruptive. Call Henrik Dahl by 13:40 to replace Inês Carvalho in OPO before leg 1, reporting at 14:55. Call Priya Nair by 14:10 to replace Tomás Reyes in OPO before leg 1, reporting at 14:55. Hold until 15:25.",
    "Possible, but more disruptive. Drop MAD → OPO.",
  ]
}

test "an allowance that's used up, or unknown, rules out an extension" {
  (button, reason) = each(
    ("Two", "No. Inês Carvalho has used 2 of 2 extensions."),
    ("Don't know", "No. Inês Carvalho isn't known to have an extension left."),
  )
  tab = open_tab("/")
  for label in ["12 h or more", "45 h or less", button, "12 h or more", "45 h or less"] {
    tab.click(label)
  }

  // Waiting for Henrik takes Tomás ten minutes past his own 15:15.
  expect pages.question(tab) == "How many extensions has Tomás Reyes had in the last 28 days?"
  tab.click("None")
  expect chosen(tab) == [
    "Call a standby",
    "Call Henrik Dahl by 13:40 to replace Inês Carvalho in OPO before leg 1, reporting at 14:55.",
    "Extend Tomás Reyes by 10 min.",
    "Depart at 15:25, after holding for 20 min. Duty ends in OPO at 18:45.",
  ]
  expect others(tab)[1] == reason
}

test "a minute short of a full rest rules out an extension" {
  tab = open_tab("/")
  answer_exactly(tab, "11:59")
  expect others(tab)[1].starts_with("No. Inês Carvalho didn't have a full rest.")
}

test "the standby who's named is the one who can be there first" {
  tab = open_with(Example.no_allowance.sheet())
  expect chosen(tab)[1]
    == "Call Noor Aziz by 16:05 to replace Sami Haddad in EDI before leg 1, reporting at 16:45."
}

test "with no captain on standby, the last leg is dropped" {
  tab = open_with(Example.past_midnight.sheet())
  expect chosen(tab) == [
    "Drop a leg",
    "Drop SPC → LPA.",
    "Depart at 00:30 tomorrow. Duty ends in SPC at 02:10 tomorrow.",
  ]
  expect others(tab) == [
    "No. Over the limit: Yaiza Medina by 1 h 5 min.",
    "No. Yaiza Medina isn't known to have had a full rest.",
    "No. There's no captain on standby.",
  ]
}

test "a crew that can't fly even one leg is stood down" {
  tab = open_with(Sheet { ..Example.past_midnight.sheet(), delay: 300 })
  expect chosen(tab) == ["Stand the crew down", "Cancel the remaining legs, or find another crew."]
  expect others(tab)[3] == "No. Even the first leg alone is too much."
  expect pages.verdict(tab) == "No"
}

test "a crew that's in time is offered nothing else" {
  tab = open_with(Sheet { ..Example.no_allowance.sheet(), delay: 55 })
  expect chosen(tab) == ["Go ahead", "Depart at 16:25. Duty ends in OSL at 19:40."]
  expect others(tab) == ["Not needed.", "Not needed.", "Not needed."]
}

test "the recommendation can be copied as a note" {
  tab = open_with(Example.no_allowance.sheet())
  tab.click("Copy as a note")
  expect tab.copied() == """
    Tern 88 is expected to leave EDI at 16:50.
    Latest departure: 16:25, set by Sami Haddad.
    Recommended: Call a standby.
    Call Noor Aziz by 16:05 to replace Sami Haddad in EDI before leg 1, reporting at 16:45.
    Depart at 17:15, after holding for 25 min. Duty ends in OSL at 20:30.
    """
}

// The captain has 13 h from 08:00, less 1 h 15 min of work, and less 3 h until both questions are
// answered.
test "a note says so if answers could still move the latest departure" {
  var sheet = Sheet { ..examples.blank(8 * 60), scheduled: 9 * 60 }
  sheet.remove_person(2)
  sheet.change_entry(1, it => it.post = :on_duty(Report { time: 8 * 60, legs_flown: 0 }))
  tab = open_with(sheet)
  expect note(tab) == [
    "The flight is expected to leave ? at 09:00.",
    "Latest departure, so far: 16:45, set by Captain. Answers could move it as late as 19:45.",
    "Recommended: Go ahead.",
    "Depart at 09:00. Duty ends in ? at 10:15.",
  ]
  tab.click("Don't know")
  expect note(tab)[1]
    == "Latest departure, so far: 16:45, set by Captain. Answers could move it as late as 17:45."
  tab.click("45 h or less")
  expect note(tab)[1] == "Latest departure: 17:45, set by Captain."
}

test "a note names everyone who ties for the most restricted, as the board does" {
  var sheet = Example.past_midnight.sheet()
  sheet.people[1].history = copy sheet.people[0].history
  expect note(open_with(sheet))[1]
    == "Latest departure: 23:25, set by Yaiza Medina and Oskar Weiss."
}

test "there's no note to copy while an answer could change the recommendation" {
  tab = open_tab("/")
  expect not tab.is_visible("Copy as a note")
  vouch_for_pilots(tab)
  expect tab.is_visible("Copy as a note")
}

test "the headline counts several standbys or legs" {
  expect chosen(open_tab("/"))[0] == "Call 2 standbys"
  tab = open_with(Sheet { ..Example.past_midnight.sheet(), delay: 200 })
  expect chosen(tab)[..2] == ["Drop 2 legs", "Drop TFN → SPC and SPC → LPA."]
}

test "standbys who can't come in time are ruled out, with the time that they'd miss" {
  var sheet = Example.no_allowance.sheet()
  for id in [4, 5] { sheet.change_entry(id, it => it.post = :on_standby(106)) }
  expect others(open_with(sheet))[2] == "No. The standbys can't make up a legal crew by 18:20."
}

// The first example with only Inês and these standbys. She's rested, and 40 minutes over.
fn captain_alone(extensions: Answer, standbys: [Int] = []) -> Sheet {
  var sheet = Example.fog.sheet()
  sheet.people.retain(entry => entry.id == 1 or standbys.has(entry.id))
  sheet.people[0].history = History { rest: :known(14 * 60), week: :known(0), extensions }
  sheet
}

test "the reason against an extension follows the rulebook, to the minute" {
  (extensions, delay, reason) = each(
    (Answer.known(5), 55, "No. Inês Carvalho has used 5 of 4 extensions."),
    (Answer.unknown, 60, "No. Inês Carvalho isn't known to have an extension left."),
    (Answer.known(3), 61, "No. Inês Carvalho would need more than 45 min."),
  )
  expect others(open_with(Sheet { ..captain_alone(extensions), delay }, rules: other_rules))[1]
    == reason
}

// After 2 h of notice and 35 min of briefing, Henrik can leave at 16:15.
test "the longest hold follows the rulebook, to the minute" {
  var sheet = captain_alone(:unknown, standbys: [5])
  sheet.change_entry(5, it => it.post = :on_standby(120))
  expect chosen(open_with(sheet, rules: other_rules))[2]
    .starts_with("Depart at 16:15, after holding for 1 h 10 min.")
  sheet.delay -= 1
  expect others(open_with(sheet, rules: other_rules))[2]
    == "No. The standbys can't make up a legal crew by 16:14."
}

test "a flight of one leg has none to drop" {
  var sheet = Sheet { ..captain_alone(:unknown), delay: 300 }
  sheet.remove_stop(2)
  expect others(open_with(sheet))[3] == "No. There's only one leg."
}

test "the standby who's said to be missing is for the person who can't be extended" {
  var sheet = captain_alone(:known(0))
  var officer = Entry { ..sheet.people[0], id: 2, name: "Bo", role: :first_officer }
  officer.history.extensions = :known(2)
  sheet.people.push(officer)
  expect others(open_with(sheet))[2] == "No. There's no first officer on standby."
}

test "of the plans that drop legs, the one that drops the fewest is given" {
  var sheet = Example.past_midnight.sheet()
  sheet.change_entry(4, it => it.role = :captain)
  expect others(open_with(sheet))[2] == "Possible, but more disruptive. Drop SPC → LPA."
}

// Both standbys have 12 h, and the leg takes 11 h 15 min with the wrap-up. So after the briefing,
// neither can afford to wait more than 15 minutes.
test "a standby isn't brought in early, to run out of hours waiting for another" {
  var sheet = Sheet { ..Example.fog.sheet(), now: 14 * 60, scheduled: 15 * 60, delay: 0 }
  sheet.people.retain(entry => entry.role != :cabin_crew)
  for edit entry in sheet.people { entry.history = samples.fresh }
  sheet.change_entry(5, it => it.post = :on_standby(60))
  sheet.change_entry(6, it => it.post = :on_standby(20))
  sheet.remove_stop(2)
  sheet.change_stop(1, leg => leg.flying = 11 * 60)
  expect chosen(open_with(sheet)) == [
    "Call 2 standbys",
    "Call Henrik Dahl by 14:00 to replace Inês Carvalho in OPO before leg 1, reporting at 15:00.",
    "Call Priya Nair by 14:40 to replace Tomás Reyes in OPO before leg 1, reporting at 15:00.",
    "Depart at 15:30, after holding for 30 min. Duty ends in MAD at 02:45 tomorrow.",
  ]
}

// Inês is 40 minutes over. Tomás has 10 minutes in hand, which waiting for Priya would use up.
test "a standby isn't offered only to replace someone whom the wait for them would tire" {
  var sheet = Example.fog.sheet()
  sheet.remove_person(5)
  for edit entry in sheet.people { entry.history = samples.fresh }
  sheet.change_entry(6, it => it.post = :on_standby(70))
  expect others(open_with(sheet))[1] == "No. There's no captain on standby."
}

// At worst Maya could leave until 16:25, but with an ordinary rest and week she has until 19:25.
test "someone who's never asked isn't given as the reason against a plan" {
  var sheet = Sheet { ..Example.fog.sheet(), delay: 150 }
  sheet.people.retain(entry => entry.id == 1 or entry.id == 3)
  sheet.people[0].history = samples.fresh
  tab = open_with(sheet)
  expect pages.question(tab) == "Nothing more to ask"
  expect others(tab) == [
    "No. Over the limit: Inês Carvalho by 2 h 15 min.",
    "No. Inês Carvalho would need more than 1 h.",
    "No. There's no captain on standby.",
  ]
}

// Inês is 15 minutes over. The leg takes 10 h 15 min, which Henrik can fly only if he's rested.
test "a standby isn't ruled out by questions that they were never asked" {
  var sheet = Sheet {
    ..captain_alone(:known(0), standbys: [5]),
    now: 6 * 60,
    scheduled: 8 * 60 + 15,
    delay: 0,
  }

  sheet.remove_stop(2)
  sheet.change_stop(1, leg => leg.flying = 10 * 60)
  tab = open_with(sheet)
  expect pages.question(tab) == "Nothing more to ask"
  expect others(tab)[1]
    == "Not known. It depends on answers from Henrik Dahl, which can be given below."
  tab.click("Henrik Dahl, rest: Not asked")
  tab.click("12 h or more")
  expect others(tab)[1].starts_with("Possible, but more disruptive. Call Henrik Dahl")
}

test "an overrun that a skipped question could add to is given as the least that it can be" {
  var sheet = Sheet { ..captain_alone(:not_asked), delay: 400 }
  sheet.people[0].history = History {}
  tab = open_with(sheet, rules: Rulebook { allowance: 0 })
  expect others(tab)[..2] == [
    "No. Over the limit: Inês Carvalho by at least 6 h 25 min.",
    "No. The rulebook allows no extensions.",
  ]
}

test "a note tells two unnamed captains apart, when only one of them may be extended" {
  var sheet = captain_alone(:known(0), standbys: [5])
  sheet.people[0].name = ""
  var relief = Entry { ..sheet.people[0], id: 2 }
  relief.history.extensions = :known(2)
  sheet.people.push(relief)
  expect note(open_with(sheet))[3..5] == [
    "Extend Captain (1) by 1 h.",
    "Call Henrik Dahl by 13:40 to replace Captain (2) in OPO before leg 1, reporting at 14:55.",
  ]
}
