// Correcting a report, while the flight may be changing in another tab.
import test_tabs { BrowserTab, css, open_tab }
import ./pages { latest, open_with }
import ./places { shuttle }

with test_tabs

fn open_report(tab: BrowserTab) { tab.click(css("[aria-label^='Ana, reported:']")) }

// When Ana reported and how many legs she has flown, as the table gives them.
fn answers(tab: BrowserTab) -> List<Text> {
  tab.texts(css("[aria-label^='Ana, reported:'], [aria-label^='Ana, legs flown:']"))
}

test "correcting a time keeps a leg that another tab has marked, unless the count is changed too" {
  (typed, legs, last) = each(("", "3", "12:20"), ("4", "4", "11:50"))
  tab = open_with(shuttle())
  other = open_tab("/")
  open_report(tab)
  other.click("Mark OPO → MAD as flown")
  tab.type("Reported at", "05:55")
  if typed != "" { tab.type("Legs flown since", typed) }
  tab.click("Answer")
  expect (answers(tab), latest(tab)) == (["05:55", legs], last)
}

test "correcting a count keeps a time that another tab has corrected" {
  tab = open_with(shuttle())
  other = open_tab("/")
  for it in [tab, other] { open_report(it) }
  other.type("Reported at", "05:55")
  other.click("Answer")
  tab.type("Legs flown since", "3")
  tab.click("Answer")
  expect (answers(tab), latest(tab)) == (["05:55", "3"], "10:10")
}
