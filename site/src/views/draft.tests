// A count of 2 that's typed over, and then becomes 3 elsewhere.
fn overtaken(typed: Str) -> Draft {
  var draft = Draft(:count, 2)
  draft.type(typed)
  draft.follow(3)
  draft
}

test "text that's left alone follows the saved value, and enters nothing" {
  var draft = Draft(:time, none)
  expect draft.text == ""
  draft.follow(365)
  expect (draft.text, draft.entered()) == ("06:05", none)
}

test "text that's been changed stays, and text that's only been typed again follows" {
  (typed, text, entered): (Str, Text, Int?) =
    each(("7", "7", 7), ("x", "x", none), ("2", "3", none))
  expect (overtaken(typed).text, overtaken(typed).entered()) == (text, entered)
}

test "the saved value is entered if it's typed again, but not one that has since been replaced" {
  var retyped = Draft(:time, 365), stale = overtaken("7")
  retyped.type("6.05")
  stale.type("2")
  expect (retyped.entered(), stale.entered()) == (365, none)
}

test "a complaint is about the text that was refused, whatever is typed afterwards" {
  var draft = Draft(format.in_minutes, 60)
  draft.type("4")
  expect draft.complaint() is none
  draft.refuse()
  draft.type("4x")
  expect draft.complaint() == "Give a unit, “h” or “min”, as in 1 h 30 min."
}
