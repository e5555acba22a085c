import ../rules/history { History }
import ../rules/samples { Sort, history_of, with_everyone_asked, with_history }
import ../rules/search

// Whatever is said of `day` without a doubt has to be true of `told`, where everyone was asked.
fn expect_only_truth(seed: Int, day: Day, told: Day) {
  if doubt(day) is none {
    named = told.crew.filter(person => most_restricted(day).contains(person.name))
    expect (seed, named.is_empty()) == (seed, false)
    expect (seed, named.filter(person => not told.all_most_restricted().has(person))) == (seed, [])
  }

  if day.expected <= day.latest() { return }
  for kind in Kind.all {
    said = other_way(day, kind, search.best_of_kind(day, kind))
    if said.starts_with("No.") { expect_true_objection(seed, kind, said, told) }
    if said.starts_with("Not known.") {
      expect (seed, said.contains("from Person")) == (seed, true)
    }
  }
}

fn expect_true_objection(seed: Int, kind: Kind, said: Str, told: Day) {
  expect (seed, said, search.best_of_kind(told, kind)) == (seed, said, none)
  for standby in told.standbys {
    if not said.contains("no {standby.role.noun} on standby") { continue }
    expect (seed, said.ends_with("along the route.")) == (seed, true)
    for leg in 0..told.legs.size { expect (seed, told.can_join(standby, leg)) == (seed, false) }
  }

  late = told.crew.filter(person => told.latest_for(person, told.legs.size) < told.expected)
  for person in told.crew {
    over = length_text(told.expected - told.latest_for(person, told.legs.size))
    is_true = if said.contains("no {person.role.noun} on standby") {
      late.any(it => it.role == person.role)
    } else if said.contains("{person.name} by") and not said.contains("{person.name} by at least") {
      said.contains("{person.name} by {over}")
    } else {
      late.has(person) or not said.contains(person.name)
    }

    expect (seed, said, is_true) == (seed, said, true)
  }
}

test "once there's a verdict, nothing that's said would be made false by a skipped question" {
  sort = each(Sort.all)
  for seed in 0..2000 {
    told = with_everyone_asked(sort.day(seed), seed, 0.1)
    var day = told
    for someone in told.crew + told.standbys { day = with_history(day, someone.id, History {}) }
    loop {
      open = interview.questions(day)
      if interview.is_settled(open) { expect_only_truth(seed, day, told) }
      next = open.first() else break
      answer = history_of(told, next.person.id).answer(next.topic)
      day = with_history(day, next.person.id, next.person.history.answered(next.topic, answer))
    }
  }
}
