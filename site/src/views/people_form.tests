import test_tabs { BrowserTab, css }
import ../rules/examples { Example }
import ./pages { enter, latest, open_form, question, steps }

with test_tabs

test "a new crew member blanks the board until they've reported" {
  tab = open_form("Flight and crew", Example.no_allowance.sheet())
  tab.click("Add a crew member")
  expect tab.is_focused("Name of crew member 4") and latest(tab) == "––:––"
  tab.type("Name of crew member 4", "Bo Ek")
  tab.click("Interview")
  expect question(tab) == "When did Bo Ek report for duty?"
}

test "a new standby of the right role saves the last leg" {
  tab = open_form("Flight and crew", Example.past_midnight.sheet())
  tab.click("Add a standby")
  enter(tab, "Name of standby 2", "Rui Sousa")
  tab.type("Role of standby 2", "Captain")
  enter(tab, "Notice for standby 2", "50")
  tab.click("Interview")
  expect steps(tab)[0]
    == "Call Rui Sousa by 23:20 to replace Yaiza Medina in LPA before leg 1, reporting at 00:10 tomorrow."
}

test "removing someone takes their limit away, and Undo brings back their answers" {
  tab = open_form("Flight and crew", Example.no_allowance.sheet())
  tab.click("Remove crew member 2")
  expect not tab.has_text(css("#restriction"), "Sami Haddad")
  tab.click("Undo")
  expect latest(tab) == "16:25" and tab.has_text(css("#restriction"), "Sami Haddad")
}

test "with no crew there's nothing to ask" {
  tab = open_form("Flight and crew", Example.no_allowance.sheet())
  for number in reverse 1..=3 { tab.click("Remove crew member {number}") }
  expect tab.is_visible("There's nobody on the crew yet.")
  tab.click("Interview")
  expect question(tab) == "There's nobody to ask"
}

test "the base and a standby's airport start blank, and are saved as they're typed" {
  tab = open_form("Flight and crew", Example.no_allowance.sheet())
  expect (tab.value("Base"), tab.value("Airport of standby 2")) == ("", "")
  enter(tab, "Base", "EDI")
  enter(tab, "Airport of standby 2", "bgo")
  tab.reload()
  tab.click("Flight and crew")
  fields = ["Base", "Airport of standby 1", "Airport of standby 2"]
  expect fields.map(field => tab.value(field)) == ["EDI", "", "bgo"]
}

// The space between the bottom of one field and the top of another.
fn gap(tab: BrowserTab, above: Str, below: Str) -> F64 {
  upper = tab.bounding_box(above)
  tab.bounding_box(below).y - (upper.y + upper.height)
}

test "on a phone, standbys are set further apart than one standby's rows" {
  tab = open_form("Flight and crew", Example.no_allowance.sheet())
  tab.resize(each(320, 390), 800)
  within = gap(tab, "Name of standby 1", "Role of standby 1")
  expect within > 0.0 and gap(tab, "Airport of standby 1", "Name of standby 2") > 3.0 * within
}
