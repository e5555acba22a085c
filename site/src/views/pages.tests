// Helpers for the page tests.
import json
import test_tabs { BrowserTab, css, open_tab }
import ../desk { Saved }
import ../rules/sheet { Sheet }

// Opens the page as if this sheet had been entered on an earlier visit.
pub fn open_with(sheet: Sheet) -> BrowserTab {
  tab = open_tab("/")
  tab.store(:local, "desk", json.encode(Saved { sheet }))
  tab.reload()
  tab
}

pub fn latest(tab: BrowserTab) -> Text { tab.texts(css("#latest")).join("") }

pub fn verdict(tab: BrowserTab) -> Text { tab.texts(css(".verdict .answer")).join("") }
