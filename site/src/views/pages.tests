// Helpers for the page tests.
import json
import test_tabs { BrowserTab, css, open_tab }
import ../desk { Saved }
import ../rules/rulebook { Band, Rulebook }
import ../rules/sheet { Sheet }

// No number here is the original, or the same as another, so a view that takes the wrong one shows
// it. In the fog, Inês may still leave until 14:25 at best, and Tomás until 15:15.
pub const other_rules = Rulebook {
  day: Band { starts: 4 * 60 + 30, limit: 12 * 60 + 30 },
  evening: Band { starts: 13 * 60 + 30, limit: 11 * 60 + 30 },
  night: Band { starts: 21 * 60, limit: 10 * 60 },
  wrap_up: 20,
  free_legs: 3,
  leg_cut: 25,
  full_rest: 11 * 60,
  max_rest_cut: 100,
  heavy_week: 50 * 60,
  max_week_cut: 40,
  max_extension: 45,
  allowance: 4,
  briefing: 35,
  max_hold: 70,
  away_penalty: 5,
}

// Opens the page as if this sheet had been entered on an earlier visit.
pub fn open_with(sheet: Sheet, rules: Rulebook = Rulebook {}) -> BrowserTab {
  tab = open_tab("/")
  load(tab, sheet, rules: rules)
  tab
}

pub fn open_form(section: Str, sheet: Sheet) -> BrowserTab {
  tab = open_with(sheet)
  tab.click(section)
  tab
}

pub fn load(tab: BrowserTab, sheet: Sheet, rules: Rulebook = Rulebook {}) {
  tab.store(:local, "desk", json.encode(Saved { sheet, rules }))
  tab.reload()
}

pub fn saved(tab: BrowserTab) -> Saved {
  json.try_decode<Saved>(tab.stored(:local, "desk") else "") else panic("nothing readable is saved")
}

pub fn latest(tab: BrowserTab) -> Text { tab.texts(css("#latest")).join("") }

pub fn verdict(tab: BrowserTab) -> Text { tab.texts(css(".verdict .answer")).join("") }

pub fn question(tab: BrowserTab) -> Text { tab.texts(css("#question")).join("") }

// What the recommendation says to do, in order.
pub fn steps(tab: BrowserTab) -> List<Text> { tab.texts(css(".chosen li")) }

// What the board says beside the verdict, and then the recommendation's warnings.
pub fn warnings(tab: BrowserTab) -> List<Text> {
  tab.texts(css(".verdict :is(#away, #warned), .warnings li"))
}

// Someone's report, legs and limit in the table of answers.
pub fn working(tab: BrowserTab, name: Str) -> Text {
  row = "tr:has([aria-label^='{name},'])"
  tab.texts(css("{row} :is([data-field=report], [data-field=legs], [data-field=limit]) > *"))
    .join(" | ")
}

// Copies the note, and gives its lines.
pub fn note(tab: BrowserTab) -> List<Text> {
  tab.click("Copy as a note")
  (tab.copied() else "").lines().map(line => Text(line))
}

pub fn answer_exactly(tab: BrowserTab, typed: Str) { enter(tab, "Or exactly", typed) }

// Gives the first example's captain and first officer a full rest and a light week.
pub fn vouch_for_pilots(tab: BrowserTab) {
  for _ in 0..2 {
    tab.click("12 h or more")
    tab.click("45 h or less")
    if question(tab).contains("extensions") { tab.click("None") }
  }
}

pub fn enter(tab: BrowserTab, field: Str, typed: Str) {
  tab.type(field, typed)
  tab.press_in(field, "enter")
}

// The label of every field for a number in the open tab, found by going through it with Tab.
pub fn number_fields(tab: BrowserTab) -> List<Text> {
  var labels = List<Text>()
  focused = css(".panels .field input:focus")
  tab.focus(css("[role=tab][aria-selected=true]"))
  while labels.size < tab.count(css(".panels .field")) {
    tab.press("tab")
    if tab.count(focused) == 1 { labels.push(tab.name_of(focused)) }
  }

  labels
}

pub fn open_example(tab: BrowserTab, title: Str) {
  tab.click("Examples")
  tab.click(title)
}

// The time now, the scheduled departure and the expected one, as the board gives them.
pub fn times(tab: BrowserTab) -> List<Text> { tab.texts(css(".times dd")) }

// Enters a new flight of one leg, as far as the first question to its two pilots.
pub fn new_flight(leg: Str, now: Str = "13:40", scheduled: Str = "14:10") -> BrowserTab {
  tab = open_tab("/")
  tab.click("New flight")
  enter(tab, "Time now", now)
  enter(tab, "Scheduled", scheduled)
  enter(tab, "Length of leg 1", leg)
  tab.click("On to the interview")
  tab
}

pub fn open_report(tab: BrowserTab, name: Str) {
  tab.click(css("[aria-label^='{name}, reported:']"))
}

pub fn report(tab: BrowserTab, time: Str, legs_flown: Int) {
  tab.type("Reported at", time)
  enter(tab, "Legs flown since", "{legs_flown}")
}

// Gives each of these people a full rest, a light week and no extensions left.
pub fn vouch_for(tab: BrowserTab, names: [Str]) {
  for name in names {
    for (topic, answer) in [
      ("rest", "12 h or more"), ("week", "45 h or less"), ("extensions", "Two"),
    ] {
      tab.click("{name}, {topic}: Not asked")
      tab.click(css("dialog button", text: answer))
    }
  }
}

// Adds the standby who's at this place in the list, with 45 minutes of notice.
pub fn add_standby(tab: BrowserTab, place: Int, role: Str) {
  tab.click("Flight and crew")
  tab.click("Add a standby")
  tab.type("Role of standby {place}", role)
  enter(tab, "Notice for standby {place}", "45")
  tab.click("Interview")
}
