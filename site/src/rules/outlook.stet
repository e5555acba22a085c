// How the recommendation would change if the delay did.
import ./plan { Kind, Plan, is_legal }
import ./rulebook { Rulebook }
import ./search
import ./sheet { Delay, Sheet, max_delay }

// Every delay from `from` to `to`, both included, calls for the same kind of plan.
pub data Period { key from: Delay, to: Delay, kind: Kind? }

// Each minute is tried, since a kind can come back: a standby who's too far off for a short delay
// may be in time for a longer one.
pub fn outlook(sheet: Sheet, rules: Rulebook) -> List<Period> {
  var day = sheet.day(rules) else return []
  var periods = List<Period>(), delayed = copy sheet
  for delay in 0..=max_delay {
    delayed.delay = delay
    day.expected = delayed.expected()
    kind = search.recommend(day)?.kind(day)
    if edit periods.last() is some(last) and last.kind == kind {
      last.to = delay
    } else {
      periods.push(Period { from: delay, to: delay, kind })
    }
  }

  periods
}

// Holding a flight is as good as delaying it. So no flight is given up, or flown with more
// disruption, for want of a plan that a longer delay would have allowed within the longest hold.
pub proof fn a_hold_is_as_good_as_a_delay(
  sheet: Sheet,
  rules: Rulebook,
  longer: Delay,
  plan: Plan,
) {
  require longer >= sheet.delay
  claim if sheet.day(rules) returns some(day)
      and Sheet { ..sheet, delay: longer }.day(rules) returns some(delayed)
      and is_legal(delayed, plan)
      and plan.departure <= day.expected + rules.max_hold {
    is_legal(day, plan)
  }

  // The delay changes neither the people nor the work.
  if sheet.day(rules) returns some(day)
      and Sheet { ..sheet, delay: longer }.day(rules) returns some(delayed) {
    prove day.crew == delayed.crew and day.standbys == delayed.standbys
    prove day.base == delayed.base
      and every leg in 0..day.legs.size { day.legs[leg] == delayed.legs[leg] }
    prove day.legs == delayed.legs
    prove every legs in 1..=day.legs.size {
      day.legs[..legs].sum(leg => Int(leg.flying))
        == delayed.legs[..legs].sum(leg => Int(leg.flying))
    }
  }
}
