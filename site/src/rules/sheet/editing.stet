// Adding, changing and removing people and legs.
part of sheet

// Does nothing if the person has gone, as when another tab has just removed them.
pub fn Sheet.change_entry(edit self, id: Int, change: fn(edit Entry)) {
  for edit entry in @people {
    if entry.id == id { change(edit entry) }
  }
}

pub fn Sheet.answer(edit self, id: Int, topic: Topic, answer: Answer) {
  // An answer is recorded for the person and the question that it's about, and nowhere else.
  claim @people.size == old @people.size and every place, entry in old @people {
    @people[place]
      == if entry.id == id {
        Entry { ..entry, history: entry.history.answered(topic, answer) }
      } else {
        entry
      }
  }

  @change_entry(id, entry => entry.history = entry.history.answered(topic, answer))
}

pub fn Sheet.add_person(edit self, post: Post) {
  // A newcomer starts with no answers, and has an id of their own so that they get nobody else's.
  claim @people.last() is some(added)
    and @people == old @people + [added]
    and added.post == post
    and (every topic: Topic { added.history.answer(topic) == :not_asked })
    and every entry in old @people { entry.id != added.id }

  id = 1 + (@people.map(entry => entry.id).max() else 0)
  @people.push(Entry { id, name: "", role: :cabin_crew, post })
}

pub fn Sheet.remove_person(edit self, id: Int) { @people.retain(entry => entry.id != id) }

pub fn Sheet.add_stop(edit self) {
  if @stops.size == max_legs { return }
  id = 1 + (@stops.map(stop => stop.id).max() else 0)
  @stops.push(Stop { id, airport: "", flying: hour })
}

pub fn Sheet.change_stop(edit self, id: Int, change: fn(edit Stop)) {
  for edit stop in @stops {
    if stop.id == id { change(edit stop) }
  }
}

pub fn Sheet.remove_stop(edit self, id: Int) {
  if @stops.size > 1 and @stops.find_where(stop => stop.id == id) is some(index) {
    @stops.remove(index)
  }
}
