// Where the standbys are, who hands over on the way, and where the day ends.
import test_tabs { BrowserTab, css, open_tab, wait }
import ../rules/history { Answer, History }
import ../rules/rulebook { Rulebook }
import ../rules/samples { at }
import ../rules/sheet { Entry, Report, Sheet }
import ../rules/shuttle { entry, shuttle, stops, usual }
import ./pages { enter, latest, note, open_with, steps, verdict, warnings, working }

with test_tabs

fn expect_away(tab: BrowserTab, ends_in: Str) {
  warning = "The day ends in {ends_in}, away from the base at OPO."
  expect warnings(tab) == [warning, "1 warning: see the recommendation", warning]
  expect note(tab).last() == "Warning: {warning}"
}

// Ana can fly three legs, to LIS, but not the fourth.
fn without_standby() -> Sheet {
  var sheet = shuttle()
  sheet.remove_person(3)
  sheet.people[0].post = :on_duty(Report { time: at(7, 30), legs_flown: 2 })
  sheet
}

const only_the_last_leg: List<Text> = [
  "Drop LIS → OPO.",
  "Depart at 14:10. Duty ends in LIS at 18:45.",
]

test "one more leg is dropped to end the day at the base, unless the rulebook doesn't mind" {
  tab = open_with(without_standby())
  home: List<Text> = [
    "Drop OPO → LIS and LIS → OPO.",
    "Depart at 14:10. Duty ends in OPO at 17:05.",
  ]
  expect (steps(tab), warnings(tab)) == (home, [])
  for (penalty, expected) in [("1", home), ("0", only_the_last_leg)] {
    tab.click("Rulebook")
    enter(tab, "Extra legs for ending away from the base", penalty)
    tab.click("Interview")
    expect steps(tab) == expected
  }

  expect_away(tab, "LIS")
}

test "with no base, the fewest legs are dropped, and there's no warning" {
  tab = open_with(Sheet { ..without_standby(), base: each("", "  ") })
  expect (steps(tab), warnings(tab)) == (only_the_last_leg, [])
}

test "there's no warning if every leg is flown, wherever the last one lands" {
  tab = open_with(Sheet { ..without_standby(), stops: stops(["MAD", "LIS"]) })
  expect (verdict(tab), warnings(tab)) == ("Yes", [])
}

test "a blank stop is away from the base, and ending there still beats standing the crew down" {
  sheet = Sheet { ..without_standby(), stops: stops(["", "", "", "OPO"]) }
  expect_away(open_with(sheet, rules: Rulebook { away_penalty: 99 }), "?")
}

const handover_in_porto: List<Text> = [
  "Call Cal by 14:00 to replace Ana in OPO before leg 3, reporting at 17:00.",
  "Ana's duty ends in OPO at 17:05.",
  "Depart at 14:10. Duty ends in OPO at 20:25.",
]

test "a standby takes over when the aircraft comes back through the base" {
  var sheet = shuttle()
  sheet.people[2].history = each(usual, History {})
  tab = open_with(sheet)
  expect (latest(tab), verdict(tab)) == ("10:45", "Only with a standby")
  expect (steps(tab), warnings(tab)) == (handover_in_porto, [])
  expect note(tab)[3..] == handover_in_porto
  expect pages.question(tab) == "Nothing more to ask"
}

test "as the last minute to call passes, the flight is held, until the captain can't wait" {
  tab = open_with(shuttle())
  tab.click("Start the clock")
  wait(20m)
  expect (pages.times(tab)[0], steps(tab)) == ("14:00", handover_in_porto)
  wait(1m)
  expect steps(tab) == [
    "Call Cal by 14:01 to replace Ana in OPO before leg 3, reporting at 17:01.",
    "Ana's duty ends in OPO at 17:06.",
    "Depart at 14:11, after holding for 1 min. Duty ends in OPO at 20:26.",
  ]
  wait(54m)
  expect steps(tab) == [
    "Call Cal by 14:55 to replace Ana in OPO before leg 3, reporting at 17:55.",
    "Ana's duty ends in OPO at 18:00.",
    "Depart at 15:05, after holding for 10 min. Duty ends in OPO at 21:20.",
  ]
  wait(1m)
  expect steps(tab)
    == ["Drop OPO → LIS and LIS → OPO.", "Depart at 14:56. Duty ends in OPO at 17:51."]
}

test "a standby joins the first leg if they can, but the flight isn't held for that" {
  var sheet = shuttle()
  sheet.people[2].post = :on_standby(0)
  expect steps(open_with(sheet)) == [
    "Call Cal by 13:40 to replace Ana in OPO before leg 1, reporting at 13:40.",
    "Depart at 14:10. Duty ends in OPO at 20:25.",
  ]
  sheet.people[2].post = :on_standby(1)
  expect steps(open_with(sheet)) == [
    "Call Cal by 16:59 to replace Ana in OPO before leg 3, reporting at 17:00.",
    "Ana's duty ends in OPO at 17:05.",
    "Depart at 14:10. Duty ends in OPO at 20:25.",
  ]
}

test "a standby who's lower in the list is called if they can take over sooner" {
  var sheet = shuttle()
  sheet.people.push(Entry { ..entry(4, "Dee", :captain, :on_standby(60)), airport: "MAD" })
  expect steps(open_with(sheet)) == [
    "Call Dee by 14:20 to replace Ana in MAD before leg 2, reporting at 15:20.",
    "Ana's duty ends in MAD at 15:25.",
    "Depart at 14:10. Duty ends in OPO at 20:25.",
  ]
}

fn set_airport(tab: BrowserTab, field: Str, typed: Str) {
  tab.click("Flight and crew")
  enter(tab, field, typed)
  tab.click("Interview")
}

test "a standby is called only to their own airport, however it's typed" {
  var sheet = Sheet { ..shuttle(), origin: "MAD", stops: stops(["OPO", "LIS", "OPO"]) }
  sheet.people[2].post = :on_standby(0)
  tab = open_with(sheet)
  expect latest(tab) == "12:55"
  expect steps(tab)[0]
    == "Call Cal by 15:20 to replace Ana in OPO before leg 2, reporting at 15:20."
  set_airport(tab, "Airport of standby 1", " lis ")
  expect steps(tab)[0]
    == "Call Cal by 17:00 to replace Ana in LIS before leg 3, reporting at 17:00."
  set_airport(tab, "Airport of standby 1", "FAO")
  expect steps(tab)
    == ["Drop OPO → LIS and LIS → OPO.", "Depart at 14:10. Duty ends in OPO at 15:25."]
  expect tab.texts(css(".others dd"))[2] == "No. There's no captain on standby along the route."
  expect working(tab, "Cal").starts_with("Not along the route | ")
}

test "a standby who's along the route but too late isn't said to be missing" {
  var sheet = shuttle()
  sheet.people[2] = Entry { ..sheet.people[2], airport: "LIS" }
  expect open_with(sheet).texts(css(".others dd"))[2]
    == "No. The standbys can't make up a legal crew by 15:40."
}

// Ana is a minute short of getting back to OPO.
fn later(extensions: Answer, rest: Answer = usual.rest) -> BrowserTab {
  var sheet = Sheet { ..shuttle(), delay: 4 * 60 + 56 }
  sheet.people[0].history = History { ..usual, rest, extensions }
  open_with(sheet)
}

test "someone may be extended to get to their handover, and is asked about that" {
  tab = later(:not_asked)
  expect pages.question(tab) == "How many extensions has Ana had in the last 28 days?"
  tab.click("None")
  expect steps(tab) == [
    "Extend Ana by 1 min.",
    "Call Cal by 14:56 to replace Ana in OPO before leg 3, reporting at 17:56.",
    "Ana's duty ends in OPO at 18:01.",
    "Depart at 15:06. Duty ends in OPO at 21:21.",
  ]
}

test "if they can't be extended, the day ends away from the base, with a warning" {
  stranded: List<Text> = [
    "Drop MAD → OPO, OPO → LIS and LIS → OPO.",
    "Depart at 15:06. Duty ends in MAD at 16:21.",
  ]
  spent = later(:known(2))
  expect steps(spent) == stranded
  expect_away(spent, "MAD")
  unrested = later(:known(0), rest: :unknown)
  expect note(unrested)[3..]
    == stranded + [
      "Warning: The day ends in MAD, away from the base at OPO.",
      "Warning: It isn't known how long Ana rested.",
    ]
  expect warnings(unrested)[..2]
    == ["The day ends in MAD, away from the base at OPO.", "2 warnings: see the recommendation"]
}

// From 15:40 the flight can be held for Cal to fly every leg, and Ben can leave until 18:45.
test "the slider and the other ways know of handovers" {
  expect open_with(shuttle()).texts(css(".outlook li")) == [
    "Call a standby until 15:05",
    "Drop a leg until 15:39",
    "Call a standby until 18:45",
    "Drop a leg from 18:46",
  ]
  tab = open_with(shuttle(), rules: Rulebook { last_resort: :call_standby })
  expect tab.texts(css(".others dd"))[2]
    == "Possible, but more disruptive. {handover_in_porto[..2].join(" ")}"
}

// This is what the page saved before it had places.
const old_save: List<Text> = [
  `{"sheet":{"flight":"Tern 7","now":820,"elapsed":0,"scheduled":610,"scheduled_read_at":0,`,
  `"delay":240,"origin":"OPO","stops":[{"id":0,"airport":"MAD","flying":60},`,
  `{"id":1,"airport":"OPO","flying":60},{"id":2,"airport":"LIS","flying":60},`,
  `{"id":3,"airport":"OPO","flying":60}],"turnaround":40,"people":[`,
  `{"id":1,"name":"Ana","role":"captain",`,
  `"post":{"on_duty":{"time":360,"legs_flown":2,"read_at":0}},`,
  `"history":{"rest":{"or_better":720},"week":{"or_better":2700},"extensions":{"known":2}}},`,
  `{"id":2,"name":"Ben","role":"first_officer",`,
  `"post":{"on_duty":{"time":780,"legs_flown":0,"read_at":0}},`,
  `"history":{"rest":{"or_better":720},"week":{"or_better":2700},"extensions":{"known":2}}},`,
  `{"id":3,"name":"Cal","role":"captain","post":{"on_standby":180},`,
  `"history":{"rest":{"or_better":720},"week":{"or_better":2700},"extensions":{"known":2}}}]},`,
  `"rules":{"day":{"starts":300,"limit":780},"evening":{"starts":840,"limit":720},`,
  `"night":{"starts":1200,"limit":660},"wrap_up":15,"free_legs":2,"leg_cut":30,"full_rest":720,`,
  `"max_rest_cut":120,"heavy_week":2700,"max_week_cut":60,"max_extension":60,"allowance":2,`,
  `"briefing":30,"max_hold":90,"last_resort":"drop_leg"},"flights_begun":0,"shelf":[]}`,
]

test "an old save has no places and keeps its plan, until one is typed" {
  tab = open_tab("/")
  tab.store(:local, "desk", old_save.join(""))
  tab.reload()
  expect pages.saved(tab).sheet == Sheet { ..shuttle(), base: "" }
    and pages.saved(tab).rules == Rulebook {}
  as_before: List<Text> = [
    "Drop OPO → LIS and LIS → OPO.",
    "Depart at 14:10. Duty ends in OPO at 17:05.",
  ]
  expect steps(tab) == as_before
  set_airport(tab, each("Base", "Airport of standby 1"), "OPO")
  expect steps(tab) == handover_in_porto
  tab.click("Undo")
  expect steps(tab) == as_before
}

fn lane(tab: BrowserTab, place: Int, parts: Str) -> List<Text> {
  tab.texts(css(".lane:nth-child({place + 1}) :is({parts})"))
}

test "both people in a shared seat are warned of, and drawn with their own legs and limit" {
  var sheet = shuttle()
  sheet.answer(1, :rest, :known(11 * 60 + 30))
  sheet.answer(3, :rest, :unknown)
  tab = open_with(sheet)
  expect (latest(tab), steps(tab)) == ("10:15", handover_in_porto)
  expect warnings(tab) == [
    "2 warnings: see the recommendation",
    "Ana rested 11 h 30 min, short of the full 12 h.",
    "It isn't known how long Cal rested.",
  ]
  tab.click("As recommended")
  expect tab.texts(css(".who > *")) == ["Ana", "Captain", "Cal", "For Ana", "Ben", "First officer"]
  expect lane(tab, 1, ".leg, .last > *, .span") == [
    "MAD",
    "OPO",
    "14:35",
    "25 min spare",
    "From 06:00, with a limit of 17:30",
    "Flies legs 1 and 2, and is off duty at 17:05",
  ]
  expect lane(tab, 2, ".leg, .last > *, .span") == [
    "LIS",
    "OPO",
    "00:05 tomorrow",
    "6 h 35 min spare",
    "From 17:00, with a limit of 03:00 tomorrow",
    "Flies legs 3 and 4, and is off duty at 20:25",
  ]
  expect lane(tab, 3, ".leg") == ["MAD", "OPO", "LIS", "OPO"]
  expect tab.has_text(css(".schedule"), "OPO → LIS 17:30–18:30")
}

test "an extension to get to a handover is drawn for the person who has it" {
  tab = later(:known(0))
  tab.click("As recommended")
  expect lane(tab, 1, ".last > *") == ["15:05", "Extended 1 min"]
  expect tab.attribute(css(".track .extension"), "title") == "18:00–18:01"
}

// Dee isn't called, since Cal can take over sooner.
test "the working gives a standby's own report and legs" {
  var sheet = shuttle()
  sheet.people[2] = Entry { ..sheet.people[2], airport: "MAD", post: :on_standby(0) }
  sheet.people.push(Entry { ..entry(4, "Dee", :captain, :on_standby(0)), airport: "LIS" })
  tab = open_with(sheet)
  expect working(tab, "Cal")
    == "15:20 if called | Allows 12 h | – | To fly legs 2 to 4 | −30 min for 3 in all | 11 h 30 min"
  expect working(tab, "Dee") == "18:40 if called | Allows 12 h | – | 12 h"
  expect working(tab, "Ana") == "06:00 | Allows 13 h | 2 | −2 h for 6 in all | 11 h"
  expect working(open_with(shuttle()), "Cal")
    == "17:00 if called | Allows 12 h | – | To fly legs 3 and 4 | 12 h"
}

test "an example shows a handover, and fits a phone" {
  tab = open_tab("/")
  tab.resize(360, 800)
  pages.open_example(tab, "Handover at Porto")
  expect steps(tab) == [
    "Call Carla Nunes by 14:45 to replace Ana Pires in OPO before leg 3, reporting at 17:15.",
    "Ana Pires's duty ends in OPO at 17:20.",
    "Depart at 14:10. Duty ends in OPO at 20:25.",
  ]
  for button in ["As recommended", "Flight and crew"] {
    tab.click(button)
    expect not tab.overflows_horizontally(css("html"))
  }
}
