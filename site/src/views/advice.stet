// Puts a plan into words, and says why a kind of plan isn't on offer.
import ../rules/clock { length_text, time_text }
import ../rules/day { Day }
import ../rules/duty { Person }
import ../rules/interview
import ../rules/plan { Kind, Plan }
import ../rules/search
import ../rules/sheet { Sheet }
import ../rules/warnings { Warning }
import ./words

pub table title(kind: Kind?) -> Str {
  some(:go_ahead)     => "Go ahead"
  some(:extend)       => "Extend duty"
  some(:call_standby) => "Call a standby"
  some(:drop_legs)    => "Drop a leg"
  none                => "Stand the crew down"
}

// The title of one plan, which counts its legs or standbys if there are several.
pub fn headline(day: Day, plan: Plan?) -> Text {
  chosen = plan else return title(none)
  match (chosen.kind(day), day.legs.size - chosen.legs, chosen.standbys_called()) {
    (:drop_legs, dropped, _) if dropped > 1 => "Drop {dropped} legs"
    (:call_standby, _, called) if called > 1 => "Call {called} standbys"
    (kind, _, _) => title(kind)
  }
}

// What the controller has to do, in order.
pub fn steps(day: Day, plan: Plan?) -> List<Text> {
  chosen = plan else return ["Cancel the remaining legs, or find another crew."]
  measures(day, chosen) + [departure(day, chosen)]
}

// Who sets the latest departure.
pub fn most_restricted(day: Day) -> Text {
  words.list(interview.setting_latest(day).map(person => person.name))
}

// What has to be said beside a latest departure that isn't exact yet.
pub fn doubt(day: Day) -> Text? {
  "Answers could move it as late as {time_text(try interview.latest_at_best(day))}."
}

// Whom the flight waits for, if that's what holds it.
pub fn waiting(sheet: Sheet) -> Text? {
  names = sheet.awaited().map(entry => sheet.title(entry))
  if names.is_empty() { return none }
  "It waits for {words.list(names)} to report at {time_text(sheet.expected())}."
}

pub fn warning_text(day: Day, warning: Warning) -> Text {
  match warning {
    :no_captain => "The crew has no captain."
    :short_rest(name, rest) =>
      "{name} rested {length_text(rest)}, short of the full {length_text(day.rules.full_rest)}."
    :unknown_rest(name) => "It isn't known how long {name} rested."
    :away_from_base(ends_in, base) => "The day ends in {ends_in}, away from the base at {base}."
  }
}

// A note to hand to the next controller.
pub fn note(sheet: Sheet, day: Day, plan: Plan?) -> Text {
  name = if sheet.flight.is_blank() { "The flight" } else { sheet.flight.trim() }
  expected = "{name} is expected to leave {day.legs[0].from.name} at {time_text(day.expected)}."
  latest = "{time_text(day.latest())}, set by {most_restricted(day)}."
  opening: List<Text> = [
    if waiting(sheet) is some(reason) { "{expected} {reason}" } else { expected },
    if doubt(day) is some(how_late) {
      "Latest departure, so far: {latest} {how_late}"
    } else {
      "Latest departure: {latest}"
    },
    "Recommended: {headline(day, plan)}.",
  ]
  closing = warnings.warnings(day, plan).map(it => "Warning: {warning_text(day, it)}")
  (opening + steps(day, plan) + closing).join("\n")
}

// What to say of a kind of plan that isn't recommended, given the best one of that kind.
pub fn other_way(day: Day, kind: Kind, best: Plan?) -> Text {
  if best is some(plan) { return "Possible, but more disruptive. {summary(day, plan)}" }

  // Until there's a verdict, the page says that it assumes the worst.
  if not interview.is_settled(interview.questions(day)) { return "No. {objection(day, day, kind)}" }

  // From then on, "No" has to hold whatever the skipped questions would have shown.
  at_best = interview.at_best(day)
  hoped = search.best_of_kind(at_best, kind) else return "No. {objection(at_best, day, kind)}"
  open = interview.to_confirm(day, hoped)
  names = (day.crew + day.standbys)
    .filter(person => open.any(it => it.person.id == person.id))
    .map(person => person.name)
  "Not known. It depends on answers from {words.list(names)}, which can be given below."
}

// What sets a plan apart, in one line.
fn summary(day: Day, plan: Plan) -> Text {
  held = if plan.departure > day.expected { " Hold until {time_text(plan.departure)}." } else { "" }
  measures(day, plan).join(" ") + held
}

fn measures(day: Day, plan: Plan) -> List<Text> {
  var lines = List<Text>()
  dropped = day.legs[plan.legs..].map(leg => "{leg.from.name} → {leg.to.name}")
  if not dropped.is_empty() { lines.push("Drop {words.list(dropped)}.") }
  for seat, cover in plan.covers {
    name = day.crew[seat].name
    if cover.extension > 0 {
      lines.push("Extend {name} by {length_text(cover.extension)}.")
    }

    lines += handing_over(day, plan, seat)
  }

  lines
}

// Someone who's replaced before the first leg has no landing left for their duty to end after.
fn handing_over(day: Day, plan: Plan, seat: Size) -> List<Text> {
  handover = plan.covers[seat].handover else return []
  standby = plan.standby_stint(day, seat)?.person else panic("a handover has a standby")
  (name, place) = (day.crew[seat].name, day.legs[handover.leg].from.name)
  (by, reporting) = (time_text(plan.last_call(day, handover)), time_text(standby.reported))
  call = "Call {standby.name} by {by} to replace {name} in {place} before leg {handover.leg + 1}, reporting at {reporting}."
  own = plan.rostered_stint(day, seat) else return [call]
  [call, "{name}'s duty ends in {place} at {time_text(own.ends)}."]
}

fn departure(day: Day, plan: Plan) -> Text {
  hold = plan.departure - day.expected
  held = if hold > 0 { ", after holding for {length_text(hold)}" } else { "" }
  finish = time_text(plan.departure + day.work(plan.legs))
  "Depart at {time_text(plan.departure)}{held}. Duty ends in {day.legs[plan.legs - 1].to.name} at {finish}."
}

// Why there's no plan of this kind, on a day that can't go ahead as it is. `at_worst` is the same
// day with the worst answer to every open question.
fn objection(day: Day, at_worst: Day, kind: Kind) -> Text {
  over = day.crew.filter(person => minutes_over(day, person) > 0)
  match kind {
    :go_ahead => "Over the limit: {words.list(overruns(day, at_worst))}."
    :extend if day.rules.allowance == 0 => "The rulebook allows no extensions."
    :extend => over.filter_map(person => why_not_extended(day, person)).join(" ")
    :call_standby => why_no_standby(day, over)
    :drop_legs => if day.legs.size == 1 {
      "There's only one leg."
    } else {
      "Even the first leg alone is too much."
    }
  }
}

fn overruns(day: Day, at_worst: Day) -> List<Text> {
  var each = List<Text>()
  for seat, person in day.crew {
    minutes = minutes_over(day, person)
    if minutes <= 0 { continue }
    at_least = if minutes_over(at_worst, at_worst.crew[seat]) > minutes { "at least " } else { "" }
    each.push("{person.name} by {at_least}{length_text(minutes)}")
  }

  each
}

fn minutes_over(day: Day, person: Person) -> Int {
  day.expected - day.latest_for(person, day.legs.size)
}

fn why_not_extended(day: Day, person: Person) -> Text? {
  name = person.name
  longest = day.rules.max_extension
  match person.obstacle_to_extension(day.rules) {
    some(:allowance_used(used)) => "{name} has used {used} of {day.rules.allowance} extensions."
    some(:short_rest) => "{name} didn't have a full rest."
    some(:rest_unknown) => "{name} isn't known to have had a full rest."
    _ if minutes_over(day, person) > longest =>
      "{name} would need more than {length_text(longest)}."
    some(:allowance_unknown) => "{name} isn't known to have an extension left."
    none => none
  }
}

fn why_no_standby(day: Day, over: [Person]) -> Text {
  stuck = over.filter(person => why_not_extended(day, person) is not none)
  needy = if stuck.is_empty() { over[..] } else { stuck[..] }
  for person in needy {
    of_role = day.standbys.filter(it => it.role == person.role)
    if of_role.is_empty() { return "There's no {person.role.noun} on standby." }
    if of_role.all(standby => day.first_leg_for(standby) is none) {
      return "There's no {person.role.noun} on standby along the route."
    }
  }

  "The standbys can't make up a legal crew by {time_text(day.expected + day.rules.max_hold)}."
}
