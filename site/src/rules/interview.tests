import ./samples {
  Sort, at, fresh, history_of, person, round_trip, with_everyone_asked, with_history,
}

fn asked(day: Day) -> List<Text> {
  questions(day).map(it => "{it.person.id} {it.topic.name} for the {it.stake.name}")
}

test "someone who reported three hours after the captain is never asked" {
  crew: List<Person> = [
    person(1, reported: at(9), history: History {}),
    person(2, history: History {}),
  ]
  expect asked(round_trip(at(15), crew)) == ["2 rest for the plan", "2 week for the plan"]
}

test "with time in hand, questions only pin down the latest departure" {
  expect asked(round_trip(at(12, 45), [person(1, history: History {})]))
    == ["1 rest for the latest", "1 week for the latest"]
}

test "the allowance comes up only when an extension would help" {
  crew: List<Person> = [person(1, history: History { ..fresh, extensions: :not_asked })]
  expect asked(round_trip(at(15, 45), crew)).is_empty()
  expect asked(round_trip(at(15, 46), crew)) == ["1 extensions for the plan"]
  expect asked(round_trip(at(16, 46), crew)).is_empty()
}

test "a question that nobody could answer isn't put again" {
  history = History { rest: :unknown, week: :unknown }
  expect asked(round_trip(at(13), [person(1, history: history)])).is_empty()
}

test "a standby is asked only if they're needed, and could run out of hours" {
  standbys: List<Person> = [person(9, reported: at(7), history: History {})]
  var day = round_trip(at(17), [person(1)], standbys: standbys)
  expect asked(day).is_empty()
  day.legs[1].flying = 9 * 60
  expect asked(day) == ["9 rest for the plan", "9 week for the plan"]
  expect asked(Day { ..day, expected: at(8) }).is_empty()
}

fn outcome(day: Day) -> (Int, Plan?) { (day.latest(), search.recommend(day)) }

// Holds the interview from its first question to its last, taking the answers from `told`.
fn interviewed(told: Day) -> Day {
  var day = told
  for someone in told.crew + told.standbys { day = with_history(day, someone.id, History {}) }
  while questions(day).first() is some(Question { person: who, topic, stake }) {
    expect who.history.answer(topic) == :not_asked
    if stake == :latest { expect search.recommend(day) == search.recommend(told) }
    if latest_at_best(day) is none { expect day.latest() == told.latest() }
    answer = history_of(told, who.id).answer(topic)
    day = with_history(day, who.id, who.history.answered(topic, answer))
  }

  day
}

test "the interview ends with the answer that asking everyone everything would give" {
  (sort, chance_unknown) = (each(Sort.all), each(0.0, 0.3, 1.0))
  var unknowns = List<Topic>()
  for seed in 0..1000 {
    told = with_everyone_asked(sort.day(seed), seed, chance_unknown)
    day = interviewed(told)
    expect (seed, outcome(day)) == (seed, outcome(told))
    expect (seed, latest_at_best(day)) == (seed, none)
    for someone in day.crew + day.standbys {
      unknowns += Topic.all.filter(topic => someone.history.answer(topic) == :unknown)
    }
  }

  // "Don't know" has to be the answer to every kind of question, or this test shows little.
  if chance_unknown == 0.3 {
    for topic in Topic.all { expect unknowns.count(it => it == topic) >= 50 }
  }
}

test "nobody is questioned unless their answers could change the outcome" {
  sort = each(Sort.all)
  for seed in 0..1000 {
    day = sort.day(seed)
    for question in questions(day) {
      at_worst = with_history(at_best(day), question.person.id, question.person.history)
      expect (seed, outcome(at_worst)) != (seed, outcome(at_best(day)))
    }
  }
}
