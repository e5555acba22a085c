import test_tabs { css, open_tab }
import ../rules/examples { Example }
import ./pages { enter, latest, open_form, open_with, verdict }

with test_tabs

// Yaiza reported at 17:50, has five legs, a week of 40 h and unknown rest. That gives 23:25.
test "each number in the rulebook moves the latest departure as its sentence says" {
  changes = [
    ("Limit for the evening", "12:10", "23:35"),
    ("Start of the evening", "17:51", "00:25 tomorrow"),
    ("Start of the night", "17:50", "22:25"),
    ("Start of the day", "17:00", "00:25 tomorrow"),
    ("Duty after landing", "22", "23:18"),
    ("Legs with no cut", "3", "23:55"),
    ("Cut for each extra leg", "20", "23:55"),
    ("Full rest", "1:15", "00:10 tomorrow"),
    ("Largest cut for short rest", "3", "22:25"),
    ("Heavy week", "39:40", "23:05"),
  ]
  tab = open_form("Rulebook", Example.past_midnight.sheet())
  for (field, typed, expected) in changes {
    enter(tab, field, typed)
    expect (field, latest(tab)) == (field, Text(expected))
    tab.click("Undo")
  }
}

test "the day's limit and the cut for an unknown week can be changed" {
  tab = open_form("Rulebook", Example.fog.sheet())
  enter(tab, "Limit for the day", "14")
  enter(tab, "Largest cut for a heavy week", "10 min")
  expect latest(tab) == "13:15"
}

// Sami is 25 minutes over, and has used two extensions. Noor can leave at 17:15.
test "the rules on extensions and standbys change the verdict" {
  tab = open_form("Rulebook", Example.no_allowance.sheet())
  enter(tab, "Allowance of extensions", "3")
  expect verdict(tab) == "Yes, with an extension"
  enter(tab, "Longest extension", "24")
  expect verdict(tab) == "Only with a standby"
  enter(tab, "Longest hold", "24")
  expect verdict(tab) == "Only part of the day"
  enter(tab, "Briefing for a standby", "29")
  expect verdict(tab) == "Only with a standby"
  tab.type("Last resort", "calling a standby")
  expect verdict(tab) == "Only part of the day"
  expect tab.texts(css("ol li"))[0] == "calls the fewest standbys,"
}

test "a longer full rest doesn't take “12 h or more” for more than 12 h" {
  tab = open_tab("/")
  pages.vouch_for_pilots(tab)
  tab.click("Rulebook")
  enter(tab, "Full rest", "13")
  expect latest(tab) == "13:25"
}

test "the rules outlast a reload, and can be restored" {
  tab = open_form("Rulebook", Example.past_midnight.sheet())
  expect tab.is_disabled("Restore the original rules")
  enter(tab, "Duty after landing", "20")
  tab.reload()
  expect latest(tab) == "23:20"
  tab.click("Rulebook")
  tab.click("Restore the original rules")
  expect latest(tab) == "23:25" and tab.value("Duty after landing") == "15 min"
}

// Lucía reported at 21:45. She has 3 h 30 min taken off, and 2 h 55 min of work to do.
test "the night's limit applies to whoever reported at night" {
  tab = open_form("Rulebook", Example.past_midnight.sheet())
  enter(tab, "Limit for the night", "8")
  expect latest(tab) == "23:20" and tab.has_text(css("#restriction"), "Set by Lucía Ferrer.")
}

test "each sentence shows its own number" {
  tab = open_with(Example.fog.sheet(), rules: pages.other_rules)
  tab.click("Rulebook")
  for (field, shown) in [
    ("Start of the day", "04:30"),
    ("Limit for the day", "12 h 30 min"),
    ("Start of the evening", "13:30"),
    ("Limit for the evening", "11 h 30 min"),
    ("Start of the night", "21:00"),
    ("Limit for the night", "10 h"),
    ("Duty after landing", "20 min"),
    ("Legs with no cut", "3"),
    ("Cut for each extra leg", "25 min"),
    ("Full rest", "11 h"),
    ("Largest cut for short rest", "1 h 40 min"),
    ("Heavy week", "50 h"),
    ("Largest cut for a heavy week", "40 min"),
    ("Longest extension", "45 min"),
    ("Allowance of extensions", "4"),
    ("Briefing for a standby", "35 min"),
    ("Longest hold", "1 h 10 min"),
    ("Extra legs for ending away from the base", "5"),
  ] {
    expect (field, tab.value(field)) == (field, Text(shown))
  }
}

test "a round answer is asked for again once the rulebook's line has moved past it" {
  (field, typed, asked, button) = each(
    ("Full rest", "13", "How long did Inês Carvalho rest before this duty?", "13 h or more"),
    (
      "Heavy week",
      "40",
      "How long was Inês Carvalho on duty in the 7 days before this one?",
      "40 h or less",
    ),
  )
  tab = open_tab("/")
  pages.vouch_for_pilots(tab)
  tab.click("Rulebook")
  enter(tab, field, typed)
  tab.click("Interview")
  expect (pages.question(tab), verdict(tab)) == (asked, "Too soon to say")
  expect not tab.has_text(css(".others"), "didn't have a full rest")
  for _ in 0..2 { tab.click(button) }
  expect (latest(tab), verdict(tab)) == ("14:25", "Yes, with an extension")
}

test "if nobody can improve on a round answer, it still counts, and isn't asked for again" {
  (field, typed, counted) = each(("Full rest", "13", "12 h"), ("Heavy week", "44:30", "45 h"))
  tab = open_tab("/")
  pages.vouch_for_pilots(tab)
  tab.click("Rulebook")
  enter(tab, field, typed)
  tab.click("Interview")
  so_far = latest(tab)
  tab.click("Don't know, so count it as {counted}")
  expect latest(tab) == so_far and not pages.question(tab).contains("Inês")
}
