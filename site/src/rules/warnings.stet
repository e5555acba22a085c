// What whoever signs for a flight has to be told. No limit, plan or question depends on it.
import ./clock { Minutes }
import ./day { Day }
import ./duty { Person }
import ./plan { Plan, Stint, is_stranded, legs_kept, standby_in }

pub type Warning =
  | no_captain
  | short_rest(name: Text, rest: Minutes)
  | unknown_rest(name: Text)
  | away_from_base(ends_in: Text, base: Text)

// With no plan, nobody flies.
pub fn warnings(day: Day, plan: Plan?) -> List<Warning> {
  claim result.has(:no_captain) == every person in day.crew { person.role != :captain }

  // Nobody flies on short or unknown rest without a warning that names them.
  claim if plan is some(chosen) {
    every seat in 0..chosen.covers.size {
      (if doubt(day, rostered_flier(day, chosen, seat)) is some(due) { result.has(due) })
        and if doubt(day, standby_flier(day, chosen, seat)) is some(due) { result.has(due) }
    }
  }

  // Nor is a day cut short away from its base without one that names both places.
  claim if plan is some(chosen) and stranding(day, chosen) is some(due) { result.has(due) }

  // Nobody else is warned of, such as someone who flies no leg or was never asked.
  claim every warning in result {
    warning == :no_captain
      or (plan is some(chosen) and stranding(day, chosen) == warning)
      or (plan is some(chosen) and any seat in 0..chosen.covers.size {
        doubt(day, rostered_flier(day, chosen, seat)) == warning
          or doubt(day, standby_flier(day, chosen, seat)) == warning
      })
  }

  var found = List<Warning>()
  if not day.crew.any(person => person.role == :captain) { found.push(:no_captain) }
  chosen = plan else return found
  if chosen.ends_away(day) {
    found.push(:away_from_base(day.legs[chosen.legs - 1].to.name, day.base.name))
  }

  for seat in 0..chosen.covers.size {
    if about_rest(day, chosen.rostered_stint(day, seat)) is some(warning) { found.push(warning) }
    if about_rest(day, chosen.standby_stint(day, seat)) is some(warning) { found.push(warning) }
  }

  found
}

fn about_rest(day: Day, stint: Stint?) -> Warning? {
  person = try stint?.person
  match person.history.rest {
    :known(rest) if rest < day.rules.full_rest => :short_rest(person.name, rest)
    :unknown => :unknown_rest(person.name)
    :known(_) | :or_better(_) | :not_asked => none
  }
}

spec fn stranding(day: Day, plan: Plan) -> Warning? {
  if not is_stranded(day, plan.legs) { return none }
  :away_from_base(day.legs[plan.legs - 1].to.name, day.base.name)
}

// Who flies in a seat. These are kept apart from the stints, so that one slip can't change both.
spec fn rostered_flier(day: Day, plan: Plan, seat: Int) -> Person? {
  cover = try plan.covers.get(seat)
  if legs_kept(cover, plan.legs) > 0 { day.crew.get(seat) } else { none }
}

spec fn standby_flier(day: Day, plan: Plan, seat: Int) -> Person? {
  day.standbys.get(standby_in(try plan.covers.get(seat)))
}

spec fn doubt(day: Day, flying: Person?) -> Warning? {
  person = try flying
  if person.history.rest == :unknown { return :unknown_rest(person.name) }
  :known(rest) = person.history.rest else return none
  if rest >= day.rules.full_rest { none } else { :short_rest(person.name, rest) }
}
