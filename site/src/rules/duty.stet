// How long one person may be on duty today, and whether that can be extended.
import ./airport { Airport }
import ./clock { Minutes, Time }
import ./history { History }
import ./rulebook { Count, Rulebook }

pub table Role  | label: Str      | noun: Str {
  captain       | "Captain"       | "captain"
  first_officer | "First officer" | "first officer"
  cabin_crew    | "Cabin crew"    | "cabin crew"
}

pub data Person {
  key id: Int,
  name: Text,
  role: Role,
  reported: Time,
  legs_flown: Count,
  history: History,

  // Where a standby is, if that was given. The crew is wherever the aircraft is.
  airport: Airport = Airport {},
}

// A duty limit with its working, so that the page can show where each minute went.
pub data Limit { base: Minutes, leg_cut: Int, rest_cut: Int, week_cut: Int }

pub fn Limit.length(self) -> Int { @base - @leg_cut - @rest_cut - @week_cut }

// The person's limit if they fly `legs` more legs.
pub fn Person.limit(self, rules: Rulebook, legs: Count) -> Limit {
  // Unknown rest never counts as rest taken: it gives just what no rest at all would.
  claim if @history.rest is :not_asked | :unknown {
    result.rest_cut == min(rules.full_rest, rules.max_rest_cut)
  }

  // Nothing about a person's past ever lengthens their day.
  claim result.length() <= rules.base_limit(@reported)

  extra_legs = @legs_flown + legs - rules.free_legs
  Limit {
    base: rules.base_limit(@reported),
    leg_cut: max(extra_legs, 0) * rules.leg_cut,
    rest_cut: (rules.full_rest - @history.rest_taken()).clamp(0, rules.max_rest_cut),
    week_cut: (@history.week_worked() - rules.heavy_week).clamp(0, rules.max_week_cut),
  }
}

// The time at which their duty has to be over, unless it's extended.
pub fn Person.must_finish(self, rules: Rulebook, legs: Count) -> Int {
  @reported + @limit(rules, legs).length()
}

// Why someone's duty can't be extended, by however little.
pub type ExtensionObstacle = allowance_used(Int) | short_rest | rest_unknown | allowance_unknown

pub fn Person.obstacle_to_extension(self, rules: Rulebook) -> ExtensionObstacle? {
  claim (result is none) == may_be_extended(@history, rules)

  if @history.extensions is :known(used) and used >= rules.allowance {
    return :allowance_used(used)
  }

  if @history.rest_taken() < rules.full_rest {
    return if @history.rest is :known(_) { :short_rest } else { :rest_unknown }
  }

  if @history.extensions is :known(_) { none } else { :allowance_unknown }
}

// An extension takes two things, and both have to be known: some allowance left, and a full rest.
pub spec fn may_be_extended(history: History, rules: Rulebook) -> Bool {
  has_allowance = history.extensions is :known(used) and used < rules.allowance
  is_rested = rules.full_rest == 0
    or (history.rest is :known(rest) | :or_better(rest) and rest >= rules.full_rest)
  has_allowance and is_rested
}

// Whatever the truth behind an unknown rest turns out to be, the person wasn't given too long a
// day.
pub proof fn unknown_rest_is_safe(person: Person, rules: Rulebook, legs: Count, truth: Minutes) {
  require person.history.rest is :not_asked | :unknown

  spec told = Person { ..person, history: History { ..person.history, rest: :known(truth) } }
  claim person.must_finish(rules, legs) <= told.must_finish(rules, legs)
  claim if person.obstacle_to_extension(rules) is none { told.obstacle_to_extension(rules) is none }
}

// "12 h or more" counts as 12 h, and "45 h or less" as 45 h. Under any later rulebook, that
// gives nobody more than their exact figures would.
pub proof fn round_answers_are_safe(person: Person, rules: Rulebook, legs: Count, exact: History) {
  require exact.rest_taken() >= person.history.rest_taken()
  require exact.week_worked() <= person.history.week_worked()
  require exact.extensions == person.history.extensions
  claim person.must_finish(rules, legs)
    <= Person { ..person, history: exact }.must_finish(rules, legs)
  claim if may_be_extended(person.history, rules) { may_be_extended(exact, rules) }
}
