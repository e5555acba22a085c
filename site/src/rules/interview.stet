// Decides which questions about earlier duties and rest are worth asking.
//
// Until a question is answered the rules assume the worst. So the interview imagines the best
// answer to every open question, and asks only those that stand between the two.
import ./clock { full_week }
import ./day { Day, overrun }
import ./duty { Person }
import ./history { Answer, History, Topic }
import ./plan {
  Plan, Stint, is_legal, is_legal_cover, is_no_worse, is_permitted, is_permitted_cover,
}
import ./rulebook { Rulebook }
import ./search

// What an answer could change: the recommendation, or just the latest departure.
pub type Stake = plan | latest

pub data Question { person: Person, topic: Topic, stake: Stake }

// The questions that matter, with those that could change the recommendation first.
pub fn questions(day: Day) -> List<Question> {
  claim if result.is_empty() { is_pinned_down(day) }
  claim if is_settled(result) { is_confirmed(day) }

  // Nothing is asked twice, even after "Don't know", unless the rulebook has moved past a round
  // answer.
  claim every question in result { is_open(question, day.rules) }

  on_plan = questions_on_plan(day)
  spec first_asked = on_plan.first()
  on_latest = questions_on_latest(day)
  found = on_plan + on_latest.filter(it => not on_plan.has(Question { ..it, stake: :plan }))

  prove if is_settled(found) { first_asked is none }

  // A good answer leaves this order as it was, so the interview stays with one person at a time.
  found.sorted_by(question => {
    (Int(question.stake), day.latest_for(person_at_best(question.person), day.legs.size))
  })
}

// Whether none of these questions could change the recommendation.
pub fn is_settled(open: [Question]) -> Bool { open.all(question => question.stake != :plan) }

// How late answers could still move the latest departure, or none if it's already exact.
pub fn latest_at_best(day: Day) -> Int? {
  best = at_best(day).latest()
  if best > day.latest() { best } else { none }
}

// Who sets the latest departure. Once that's exact, it leaves out anyone who'd reach their limit
// then only if the questions that they were spared had the worst answers.
pub fn setting_latest(day: Day) -> List<Person> {
  spec crew = if latest_at_best(day) is none { at_best(day).crew } else { day.crew }
  claim not result.is_empty()
  claim every person: Person {
    result.has(person)
      == (crew.has(person) and overrun(day, person, day.legs.size, day.latest()) == 0)
  }

  if latest_at_best(day) is none {
    at_best(day).all_most_restricted()
  } else {
    day.all_most_restricted()
  }
}

// The day as it would be if every open question got the best answer. No plan is offered from it.
pub fn at_best(day: Day) -> Day {
  Day { ..day, crew: day.crew.map(person_at_best), standbys: day.standbys.map(person_at_best) }
}

pub fn person_at_best(person: Person) -> Person {
  History { rest, week, extensions } = person.history
  history = History {
    rest: if rest.may_improve() { :known(full_week) } else { rest },
    week: if week.may_improve() { :known(0) } else { week },
    extensions: if extensions == :not_asked { :known(0) } else { extensions },
  }

  Person { ..person, history }
}

// Nobody is asked who, even at worst, outlasts the best that the crew can hope for.
fn questions_on_latest(day: Day) -> List<Question> {
  claim result.is_empty() == is_pinned_down(day)
  claim every question in result { is_open(question, day.rules) }

  best = at_best(day).latest()
  var found = List<Question>()
  for person in day.crew {
    if day.latest_for(person, day.legs.size) < best {
      found += open_on_limit(day, person).map(topic => Question { person, topic, stake: :latest })
    }
  }

  found
}

// The best plan that can be hoped for has to be confirmed.
fn questions_on_plan(day: Day) -> List<Question> {
  claim every question in result { question.stake == :plan and is_open(question, day.rules) }
  claim if result.is_empty() { is_confirmed(day) }

  hoped = search.recommend(at_best(day)) else return []
  to_confirm(day, hoped)
}

// What has to be asked, seat by seat, before a plan that's legal at best can be relied on.
pub fn to_confirm(day: Day, hoped: Plan) -> List<Question> {
  proved require is_legal(at_best(day), hoped)
  claim every question in result { question.stake == :plan and is_open(question, day.rules) }
  claim if result.is_empty() { is_permitted(day, hoped) }

  var found = List<Question>()
  for seat, cover in hoped.covers {
    invariant every question in found { question.stake == :plan and is_open(question, day.rules) }

    for_rostered = open_on_stint(day, hoped.rostered_stint(day, seat))
    for_standby = open_on_stint(day, hoped.standby_stint(day, seat))
    prove is_legal_cover(
      at_best(day),
      person_at_best(day.crew[seat]),
      hoped.legs,
      hoped.departure,
      cover,
    )
    prove if for_rostered.is_empty() and for_standby.is_empty() {
      is_permitted_cover(day, day.crew[seat], hoped.legs, hoped.departure, cover)
    }

    found += for_rostered + for_standby
  }

  found
}

fn open_on_stint(day: Day, hoped: Stint?) -> List<Question> {
  stint = hoped else return []
  person = stint.person
  if stint.extension == 0 and stint.ends <= stint.must_finish(day.rules) { return [] }
  topics = if stint.extension > 0 {
    open_on_extension(day, person)
  } else {
    open_on_limit(day, person)
  }

  topics.map(topic => Question { person, topic, stake: :plan })
}

// The open questions whose answers could lengthen this person's limit.
fn open_on_limit(day: Day, person: Person) -> List<Topic> {
  limit = person.limit(day.rules, day.legs.size)
  var topics = List<Topic>()
  if person.history.rest.may_improve() and limit.rest_cut > 0 { topics.push(:rest) }
  if person.history.week.may_improve() and limit.week_cut > 0 { topics.push(:week) }
  topics
}

// An extension also depends on the allowance, and on a full rest even where a short one costs
// nothing.
fn open_on_extension(day: Day, person: Person) -> List<Topic> {
  var topics = List<Topic>()
  if person.history.rest.may_improve() and person.history.rest_taken() < day.rules.full_rest {
    topics.push(:rest)
  }

  if open_on_limit(day, person).has(:week) { topics.push(:week) }
  if person.history.extensions == :not_asked { topics.push(:extensions) }
  topics
}

spec fn is_open(question: Question, rules: Rulebook) -> Bool {
  match (question.topic, question.person.history.answer(question.topic)) {
    (_, :not_asked) => true
    (:rest, :or_better(least)) => least < rules.full_rest
    (:week, :or_better(most)) => most > rules.heavy_week
    else => false
  }
}

// Whether any plan that can be hoped for is matched by one that's permitted even at worst.
spec fn is_confirmed(day: Day) -> Bool {
  every rival: Plan {
    if is_permitted(at_best(day), rival) {
      any sure: Plan { is_permitted(day, sure) and is_no_worse(day, sure, rival) }
    }
  }
}

spec fn is_pinned_down(day: Day) -> Bool {
  every person in day.crew { is_done(day, person, at_best(day).latest()) }
}

spec fn is_done(day: Day, person: Person, best: Int) -> Bool {
  day.latest_for(person, day.legs.size) >= best or open_on_limit(day, person).is_empty()
}

// Whether `told` is the same person, with any answers at all to the questions that weren't asked,
// and any figures that fit their round answers.
spec fn fills_in(person: Person, told: Person) -> Bool {
  told.reported == person.reported
    and told.legs_flown == person.legs_flown
    and fits(person.history, told.history, :rest, [:not_asked])
    and fits(person.history, told.history, :week, [:not_asked])
}

// Whether `told` agrees with the answer that was given, as anything does if that's an `open` one.
spec fn fits(given: History, told: History, topic: Topic, open: [Answer]) -> Bool {
  match (topic, given.answer(topic), told.answer(topic)) {
    (:rest, :or_better(least), :known(rest) | :or_better(rest)) => rest >= least
    (:week, :or_better(most), :known(week) | :or_better(week)) => week <= most
    (_, before, after) => open.has(before) or after == before
  }
}

// Whatever the answers turn out to be, the latest departure stays between the two times that are
// given for it. So where only one is given, it's exact.
pub proof fn latest_stays_in_range(day: Day, told: List<Person>) {
  require told.size == day.crew.size
  require every seat in 0..told.size { fills_in(day.crew[seat], told[seat]) }
  claim day.latest()
    <= Day { ..day, crew: told }.latest()
    <= (latest_at_best(day) else day.latest())

  (truth, hoped, legs) = (Day { ..day, crew: told }, at_best(day), day.legs.size)
  prove every seat in 0..told.size {
    day.latest_for(day.crew[seat], legs)
      <= truth.latest_for(told[seat], legs)
      <= hoped.latest_for(hoped.crew[seat], legs)
  }

  prove truth.latest() <= hoped.latest()
}

// Once the interview is over, no answer to a question that it skipped could move the latest
// departure.
pub proof fn skips_nothing_that_matters(day: Day, told: List<Person>) {
  require questions(day).is_empty()
  require told.size == day.crew.size
  require every seat in 0..told.size { fills_in(day.crew[seat], told[seat]) }
  claim Day { ..day, crew: told }.latest() == day.latest()

  // The truth lies between the worst and the best. Either the most restricted person has nothing
  // left to tell, or their worst is no earlier than the crew's best, and so the two meet.
  (truth, hoped, legs) = (Day { ..day, crew: told }, at_best(day), day.legs.size)
  prove every seat in 0..told.size {
    day.latest_for(day.crew[seat], legs)
      <= truth.latest_for(told[seat], legs)
      <= hoped.latest_for(hoped.crew[seat], legs)
  }

  prove day.latest() <= truth.latest()
  prove every seat in 0..told.size {
    if open_on_limit(day, day.crew[seat]).is_empty() {
      day.latest_for(day.crew[seat], legs) == truth.latest_for(told[seat], legs)
    }
  }

  prove is_done(day, day.most_restricted(), hoped.latest())
}

// Whether `truth` is the same day, but with any answers at all in place of the `open` ones, and any
// figures that fit the round ones.
spec fn reveals(day: Day, truth: Day, open: [Answer]) -> Bool {
  truth == Day { ..day, crew: truth.crew, standbys: truth.standbys }
    and truth.crew.size == day.crew.size
    and truth.standbys.size == day.standbys.size
    and (every seat in 0..day.crew.size { reveals_of(day.crew[seat], truth.crew[seat], open) })
    and every index in 0..day.standbys.size {
      reveals_of(day.standbys[index], truth.standbys[index], open)
    }
}

spec fn reveals_of(person: Person, told: Person, open: [Answer]) -> Bool {
  told == Person { ..person, history: told.history }
    and fits(person.history, told.history, :rest, open)
    and fits(person.history, told.history, :week, open)
    and fits(person.history, told.history, :extensions, open)
}

// Whatever lies behind each "Don't know" and each question that wasn't asked, a plan that was
// offered takes nobody past their limit or their allowance.
pub proof fn no_truth_spoils_a_plan(day: Day, truth: Day, offered: Plan) {
  require reveals(day, truth, [:not_asked, :unknown]) and is_legal(day, offered)
  claim is_permitted(truth, offered)
}

// Once no question is about the recommendation, no answers to the rest, asked or skipped, could
// allow a less disruptive plan, or allow one where there was none.
pub proof fn skips_no_better_plan(day: Day, truth: Day, rival: Plan) {
  require is_settled(questions(day))
  require reveals(day, truth, [:not_asked]) and is_legal(truth, rival)
  claim if search.recommend(day) returns given {
    given is some(best) and is_no_worse(day, best, rival)
  }

  prove is_permitted(at_best(day), rival)
}
