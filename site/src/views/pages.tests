// Helpers for the page tests.
import json
import test_tabs { BrowserTab, css, open_tab }
import ../desk { Saved }
import ../rules/rulebook { Rulebook }
import ../rules/sheet { Sheet }

// Opens the page as if this sheet had been entered on an earlier visit.
pub fn open_with(sheet: Sheet, rules: Rulebook = Rulebook {}) -> BrowserTab {
  tab = open_tab("/")
  tab.store(:local, "desk", json.encode(Saved { sheet, rules }))
  tab.reload()
  tab
}

pub fn latest(tab: BrowserTab) -> Text { tab.texts(css("#latest")).join("") }

pub fn verdict(tab: BrowserTab) -> Text { tab.texts(css(".verdict .answer")).join("") }

pub fn question(tab: BrowserTab) -> Text { tab.texts(css("#question")).join("") }

// Copies the note, and gives its lines.
pub fn note(tab: BrowserTab) -> List<Text> {
  tab.click("Copy as a note")
  (tab.copied() else "").lines().map(line => Text(line))
}

pub fn answer_exactly(tab: BrowserTab, typed: Str) { enter(tab, "Or exactly", typed) }

// Gives the first example's captain and first officer a full rest and a light week.
pub fn vouch_for_pilots(tab: BrowserTab) {
  for _ in 0..2 {
    tab.click("12 h or more")
    tab.click("45 h or less")
    if question(tab).contains("extensions") { tab.click("None") }
  }
}

pub fn enter(tab: BrowserTab, field: Str, typed: Str) {
  tab.type(field, typed)
  tab.press_in(field, "enter")
}
