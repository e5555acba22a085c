// How the recommendation would change if the delay did.
import ./plan { Kind }
import ./rulebook { Rulebook }
import ./search
import ./sheet { Delay, Sheet, max_delay }

// Every delay from `from` to `to`, both included, calls for the same kind of plan.
pub data Period { key from: Delay, to: Delay, kind: Kind? }

// Each minute is tried, since a kind can come back: a standby who's too far off for a short delay
// may be in time for a longer one.
pub fn outlook(sheet: Sheet, rules: Rulebook) -> List<Period> {
  var periods = List<Period>(), delayed = copy sheet
  for delay in 0..=max_delay {
    delayed.delay = delay
    day = delayed.day(rules) else return []
    kind = search.recommend(day)?.kind(day)
    if edit periods.last() is some(last) and last.kind == kind {
      last.to = delay
    } else {
      periods.push(Period { from: delay, to: delay, kind })
    }
  }

  periods
}
