// Where the standbys are, who hands over on the way, and where the day ends.
import test_tabs { BrowserTab, css }
import ../rules/duty { Role }
import ../rules/history { History }
import ../rules/rulebook { Rulebook }
import ../rules/samples { at }
import ../rules/sheet { Entry, Post, Report, Sheet, Stop }
import ./pages { enter, note, open_with }

with test_tabs

const usual = History {
  rest: :or_better(12 * 60),
  week: :or_better(45 * 60),
  extensions: :known(2),
}

fn entry(id: Int, name: Str, role: Role, post: Post) -> Entry {
  Entry { id, name, role, post, history: usual }
}

fn stops(airports: [Str]) -> List<Stop> {
  List.filled_by(airports.size, id => Stop { id, airport: airports[id], flying: 60 })
}

// With no hold, the legs leave at 14:10, 15:50, 17:30 and 19:10. Ana can fly only the first two.
fn shuttle() -> Sheet {
  Sheet {
    flight: "Tern 7",
    now: at(13, 40),
    scheduled: at(10, 10),
    delay: 4 * 60,
    base: "OPO",
    origin: "OPO",
    stops: stops(["MAD", "OPO", "LIS", "OPO"]),
    turnaround: 40,
    people: [
      entry(1, "Ana", :captain, :on_duty(Report { time: at(6), legs_flown: 2 })),
      entry(2, "Ben", :first_officer, :on_duty(Report { time: at(13), legs_flown: 0 })),
      entry(3, "Cal", :captain, :on_standby(3 * 60)),
    ],
  }
}

fn steps(tab: BrowserTab) -> List<Text> { tab.texts(css(".chosen li")) }

// What the board says beside the verdict, and then the recommendation's warnings.
fn warnings(tab: BrowserTab) -> List<Text> { tab.texts(css("#away, #warned, .warnings li")) }

fn expect_away(tab: BrowserTab, ends_in: Str) {
  warning = "The day ends in {ends_in}, away from the base at OPO."
  expect warnings(tab) == [warning, "1 warning: see the recommendation", warning]
  expect note(tab).last() == "Warning: {warning}"
}

// Ana can fly three legs, to LIS, but not the fourth.
fn without_standby() -> Sheet {
  var sheet = shuttle()
  sheet.remove_person(3)
  sheet.people[0].post = :on_duty(Report { time: at(7, 30), legs_flown: 2 })
  sheet
}

const only_the_last_leg: List<Text> = [
  "Drop LIS → OPO.",
  "Depart at 14:10. Duty ends in LIS at 18:45.",
]

test "one more leg is dropped to end the day at the base, unless the rulebook doesn't mind" {
  tab = open_with(without_standby())
  home: List<Text> = [
    "Drop OPO → LIS and LIS → OPO.",
    "Depart at 14:10. Duty ends in OPO at 17:05.",
  ]
  expect (steps(tab), warnings(tab)) == (home, [])
  for (penalty, expected) in [("1", home), ("0", only_the_last_leg)] {
    tab.click("Rulebook")
    enter(tab, "Extra legs for ending away from the base", penalty)
    tab.click("Interview")
    expect steps(tab) == expected
  }

  expect_away(tab, "LIS")
}

test "with no base, the fewest legs are dropped, and there's no warning" {
  tab = open_with(Sheet { ..without_standby(), base: each("", "  ") })
  expect (steps(tab), warnings(tab)) == (only_the_last_leg, [])
}

test "there's no warning if every leg is flown, wherever the last one lands" {
  tab = open_with(Sheet { ..without_standby(), stops: stops(["MAD", "LIS"]) })
  expect (pages.verdict(tab), warnings(tab)) == ("Yes", [])
}

test "a blank stop is away from the base, and ending there still beats standing the crew down" {
  sheet = Sheet { ..without_standby(), stops: stops(["", "", "", "OPO"]) }
  expect_away(open_with(sheet, rules: Rulebook { away_penalty: 99 }), "?")
}
