// The text in a field for a number, from when it's filled until it's saved.
import ./format { Format }

pub type Draft {
  format: Format,
  pub readonly text: Text,

  // These differ once the saved value has moved on, and the text has been kept from following it.
  filled_with: Int?,
  saved: Int?,

  // Whether anything has been typed since the text was filled in or refused.
  pub readonly is_typed: Bool = false,

  // The text as it was when it was refused. Typing may have changed it since.
  pub readonly refused: Text? = none,
}

pub fn Draft.new(format: Format, saved: Int?) -> Draft {
  Draft { format, text: saved.map(it => format.show(it)) else "", filled_with: saved, saved }
}

pub fn Draft.type(edit self, text: Str) {
  @text = text
  @is_typed = true
}

pub fn Draft.number(self) -> Int? { @format.read(@text) }

// Text that's been changed back to what it was filled with doesn't count.
pub fn Draft.is_changed(self) -> Bool {
  @is_typed and (@number() is none or @number() != @filled_with)
}

// The text follows the saved value, unless it has been changed.
pub fn Draft.follow(edit self, saved: Int?) {
  @saved = saved
  if saved != @filled_with and not @is_changed() { self = Draft(@format, saved) }
}

// The number to save, if one was typed. The saved value itself counts, since typing a time again is
// how it's read afresh.
pub fn Draft.entered(self) -> Int? {
  if @is_changed() or (@is_typed and @number() == @saved) { @number() } else { none }
}

pub fn Draft.refuse(edit self) {
  @refused = copy @text
  @is_typed = false
}

pub fn Draft.complaint(self) -> Text? { @format.help(try @refused) }
