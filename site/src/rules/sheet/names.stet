// What the people on a flight are called.
part of sheet

pub fn Entry.position(self) -> Text {
  if @is_standby() { "Standby {@role.noun}" } else { @role.label }
}

// What someone is called on the page and in a note. People who'd share a name are numbered.
pub fn Sheet.title(self, entry: Entry) -> Text {
  name = entry.usual_name()
  is_shared = @people.any(other => other.id != entry.id and other.usual_name() == name)
  if is_shared { "{name} ({entry.id})" } else { name }
}

// Someone who hasn't been named goes by their position, with a number if it's one that many share.
fn Entry.usual_name(self) -> Text {
  if not @name.is_blank() { return @name.trim() }
  if @role == :cabin_crew or @is_standby() { "{@position()} {@id}" } else { @position() }
}
