// Works through generated flights on the page, and reads back what a controller would act on. The
// rules are proved, so they give the right figures, and this checks that the page shows those.
import test_tabs { BrowserTab, css }
import ../rules/clock { length_text, time_text }
import ../rules/day { Day }
import ../rules/history { Answer, Topic }
import ../rules/interview
import ../rules/plan { Kind, Plan }
import ../rules/rulebook { Rulebook }
import ../rules/samples { Dice, Sort, day_of, random_flight, random_truth }
import ../rules/search
import ../rules/sheet { Sheet }
import ./pages { answer_exactly, enter, latest, note, open_with, question, saved, steps, verdict }

const flights = 20

fn give(tab: BrowserTab, topic: Topic, answer: Answer) {
  match (topic, answer) {
    (:extensions, :known(used)) => answer_exactly(tab, "{used}")
    (_, :known(minutes)) => answer_exactly(tab, length_text(minutes))
    else => tab.click("Don't know")
  }
}

table subject(topic: Topic) -> Str {
  :rest       => "rest before"
  :week       => "in the 7 days"
  :extensions => "extensions"
}

// The board and the note may call a time exact, or give a verdict, only if nothing can change it.
fn expect_no_false_certainty(tab: BrowserTab, day: Day, told: Day) {
  expect latest(tab) == time_text(day.latest())
  if tab.texts(css(".latest h2")) == ["Latest departure"] { expect day.latest() == told.latest() }
  if verdict(tab) == "Too soon to say" {
    expect not tab.is_visible("Copy as a note")
    return
  }

  expect_plan(tab, told, search.recommend(told))
  line = note(tab)[1]
  best = interview.at_best(day).latest()
  if best == day.latest() {
    expect line.starts_with("Latest departure: {time_text(told.latest())}, set by")
  } else {
    expect line.starts_with("Latest departure, so far: {time_text(day.latest())}, set by")
    expect line.ends_with("as late as {time_text(best)}.")
  }
}

fn expect_plan(tab: BrowserTab, day: Day, plan: Plan?) {
  chosen = plan else {
    expect verdict(tab) == "No"
    return
  }

  // When the aircraft leaves each airport, or would, and when a duty that ends there is over.
  var leaves: List<Int> = [chosen.departure], off_duty: List<Int> = [0]
  for index, leg in day.legs {
    off_duty.push(leaves[index] + leg.flying + day.rules.wrap_up)
    leaves.push(leaves[index] + leg.flying + day.turnaround)
  }

  places = [day.legs[0].from.name] + day.legs.map(leg => leg.to.name)
  var due = List<Text>(), answer = "Yes"
  for seat, cover in chosen.covers {
    name = day.crew[seat].name
    if cover.extension > 0 {
      due.push("Extend {name} by {length_text(cover.extension)}.")
      if answer == "Yes" { answer = "Yes, with an extension" }
    }

    handover = cover.handover else continue
    (standby, leg) = (day.standbys[handover.standby], handover.leg)
    some(:on_standby(notice)) =
      saved(tab).sheet.entry(standby.id)?.post else panic("they're on standby")
    reporting = leaves[leg] - day.rules.briefing
    due.push(
      "Call {standby.name} by {time_text(reporting - notice)} to replace {name} in {places[leg]} before leg {leg + 1}, reporting at {time_text(reporting)}."
    )
    if leg > 0 {
      due.push("{name}'s duty ends in {places[leg]} at {time_text(off_duty[leg])}.")
    }

    answer = "Only with a standby"
  }

  var shown = steps(tab)
  if chosen.legs < day.legs.size {
    expect shown.remove(0).starts_with("Drop {places[chosen.legs]} → {places[chosen.legs + 1]}")
    answer = "Only part of the day"
  }

  last = shown.pop() else ""
  expect last.starts_with("Depart at {time_text(chosen.departure)}")
  expect last.ends_with("in {places[chosen.legs]} at {time_text(off_duty[chosen.legs])}.")
  expect (verdict(tab), shown) == (answer, due)
}

// The flight's sheet as it would be if everyone were asked everything.
fn with_every_answer(seed: Int, sort: Sort = :plain) -> Sheet {
  (blank, rules) = random_flight(seed, sort: sort)
  var dice = Dice.new(-seed), sheet = blank
  for entry in blank.people {
    truth = random_truth(edit dice, rules)
    for topic in Topic.all {
      answer = if dice.rng.chance(0.15) { Answer.unknown } else { truth.answer(topic) }
      sheet.answer(entry.id, topic, answer)
    }
  }

  sheet
}

test "the flights reach every outcome, or the test below shows little" {
  days =
    List.filled_by(flights, seed => day_of(with_every_answer(seed), rules: random_flight(seed).1))
  kinds = days.map(day => search.recommend(day)?.kind(day))
  expect Kind.all.all(kind => kinds.has(kind)) and kinds.has(none)
  expect days.any(day => day.expected >= 24 * 60) and days.any(day => day.latest() < 0)
}

// The seeds of the first tours on which a seat changes hands on the way.
fn handovers(count: Int) -> List<Int> {
  var seeds = List<Int>(), seed = 0
  while seeds.size < count {
    day = day_of(with_every_answer(seed, sort: :tour), rules: random_flight(seed, sort: :tour).1)
    covers = search.recommend(day)?.covers else []
    if covers.any(cover => cover.handover is some(handover) and handover.leg > 0) {
      seeds.push(seed)
    }

    seed += 1
  }

  seeds
}

test "an interview on the page ends with what asking everyone everything would give"
    with test_tabs {
  set_time_limit(120s)
  expect_whole_interview(each(0..flights), :plain)
}

test "so does one about a flight with a handover" with test_tabs {
  set_time_limit(120s)
  expect_whole_interview(each(handovers(10)), :tour)
}

fn expect_whole_interview(seed: Int, sort: Sort) {
  (blank, rules) = random_flight(seed, sort: sort)
  everything = with_every_answer(seed, sort: sort)
  told = day_of(everything, rules: rules)
  var sheet = copy blank
  tab = open_with(sheet, rules: rules)
  while interview.questions(day_of(sheet, rules: rules)).first() is some(next) {
    expect_no_false_certainty(tab, day_of(sheet, rules: rules), told)
    expect question(tab).contains("{next.person.name} ")
      and question(tab).contains(subject(next.topic))
    answer =
      everything.entry(next.person.id)?.history.answer(next.topic) else panic("nobody has that id")
    give(tab, next.topic, answer)
    sheet.answer(next.person.id, next.topic, answer)
  }

  expect question(tab) == "Nothing more to ask"
  expect tab.texts(css(".latest h2")) == ["Latest departure"] and verdict(tab) != "Too soon to say"
  expect_no_false_certainty(tab, day_of(sheet, rules: rules), told)
}

// Answers truthfully until the interview ends, with a round answer wherever one is true.
fn answer_roundly(tab: BrowserTab, everything: Sheet) {
  loop {
    entered = saved(tab)
    rules = entered.rules
    next = interview.questions(day_of(entered.sheet, rules: rules)).first() else return
    answer =
      everything.entry(next.person.id)?.history.answer(next.topic) else panic("nobody has that id")
    match (next.topic, answer) {
      (:rest, :known(minutes)) if minutes >= rules.full_rest =>
        tab.click("{length_text(rules.full_rest)} or more")
      (:week, :known(minutes)) if minutes <= rules.heavy_week =>
        tab.click("{length_text(rules.heavy_week)} or less")
      else => give(tab, next.topic, answer)
    }
  }
}

test "an interview that began under an easier rulebook ends as if it had begun under this one"
    with test_tabs {
  set_time_limit(120s)
  seed = each(0..flights / 2)
  (blank, rules) = random_flight(seed)
  everything = with_every_answer(seed)
  easier = Rulebook {
    ..rules,
    full_rest: rules.full_rest * 3 / 4,
    heavy_week: rules.heavy_week + 90,
  }

  tab = open_with(blank, rules: easier)
  answer_roundly(tab, everything)
  tab.click("Rulebook")
  enter(tab, "Full rest", length_text(rules.full_rest))
  enter(tab, "Heavy week", length_text(rules.heavy_week))
  tab.click("Interview")
  answer_roundly(tab, everything)
  told = day_of(everything, rules: rules)
  expect (question(tab), latest(tab)) == ("Nothing more to ask", time_text(told.latest()))
  expect_plan(tab, told, search.recommend(told))
}

// Who flies is read from the page's own steps, and their rest from what was entered.
fn warnings_due(tab: BrowserTab, sheet: Sheet, rules: Rulebook) -> List<Text> {
  lines = steps(tab)
  said = lines.join(" ")
  var due = List<Text>()
  if sheet.crew().all(entry => entry.role != :captain) { due.push("The crew has no captain.") }
  for entry in sheet.people {
    flies = if entry.is_standby() {
      said.contains("Call {entry.name} by")
    } else {
      said.contains("Depart at") and not lines.any(line => {
        line.contains("replace {entry.name} in") and line.contains("before leg 1,")
      })
    }

    if not flies { continue }
    match entry.history.rest {
      :unknown => due.push("It isn't known how long {entry.name} rested.")
      :known(rest) if rest < rules.full_rest => due.push(
        "{entry.name} rested {length_text(rest)}, short of the full {length_text(rules.full_rest)}."
      )
      else => {}
    }
  }

  due.sorted()
}

test "a note warns of just those who fly on short or unknown rest, and of a missing captain"
    with test_tabs {
  set_time_limit(480s)
  var all_due = List<Text>()
  for seed in 0..3 * flights {
    (sheet, rules) = (with_every_answer(seed), random_flight(seed).1)
    tab = open_with(sheet, rules: rules)
    due = warnings_due(tab, sheet, rules)
    given = note(tab).filter_map(line => line.strip_prefix("Warning: ").map(it => Text(it)))
    expect (seed, given.sorted()) == (seed, due)
    all_due += due
    tab.close()
  }

  // The flights have to reach every kind of warning, and a standby, who's numbered from 10.
  for part in ["no captain", "isn't known", "short of", "Person 10"] {
    expect all_due.any(warning => warning.contains(part))
  }
}

test "a note warns of both people in a shared seat" with test_tabs {
  set_time_limit(120s)
  seed = each(handovers(10))
  (sheet, rules) = (with_every_answer(seed, sort: :tour), random_flight(seed, sort: :tour).1)
  tab = open_with(sheet, rules: rules)
  given = note(tab).filter_map(line => line.strip_prefix("Warning: ").map(it => Text(it)))
  expect given.filter(it => not it.starts_with("The day ends")).sorted()
    == warnings_due(tab, sheet, rules)
}
