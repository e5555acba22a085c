// An airport as it was typed, and when two are the same place.
import unicode

// `name` is what's shown, and `spelling` is what's compared.
pub data Airport { name: Text = "?", spelling: Text = "" }

pub fn Airport.new(typed: Str) -> Airport {
  name = unicode.trim(typed)
  if name.is_empty() { Airport {} } else { Airport { name, spelling: unicode.name_key(name) } }
}

pub fn Airport.is_blank(self) -> Bool { @spelling.is_empty() }

// A blank could be anywhere, so it matches nothing, not even another blank.
pub fn Airport.matches(self, other: Airport) -> Bool {
  not @is_blank() and @spelling == other.spelling
}

expect Airport(" lis ").matches(Airport("LIS")) and Airport("ÉVORA\u{a0}").matches(Airport("évora"))
expect not Airport("LIS").matches(Airport("OPO"))
expect not Airport(" ").matches(Airport("")) and not Airport("?").matches(Airport(""))
