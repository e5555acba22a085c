// The invented rulebook. Its numbers can all be edited, so no other code may rely on the defaults.
import ./clock { Minutes, Time, TimeOfDay, full_day, hour }

pub const max_count = 99

// A number of legs, or of extensions.
pub type Count = Int where 0 <= it <= max_count

// Someone who reports after `starts`, and before another band does, may be on duty for `limit`.
pub data Band { starts: TimeOfDay, limit: Minutes }

pub type LastResort = drop_leg | call_standby

pub data Rulebook {
  day: Band = Band { starts: 5 * hour, limit: 13 * hour },
  evening: Band = Band { starts: 14 * hour, limit: 12 * hour },
  night: Band = Band { starts: 20 * hour, limit: 11 * hour },

  // Duty goes on for this long after the last landing.
  wrap_up: Minutes = 15,

  // Each leg of the day beyond `free_legs` takes `leg_cut` off the limit.
  free_legs: Count = 2,
  leg_cut: Minutes = 30,

  // Each minute of rest short of `full_rest` takes a minute off the limit.
  full_rest: Minutes = 12 * hour,
  max_rest_cut: Minutes = 2 * hour,

  // So does each minute of duty over `heavy_week` in the seven days before this duty.
  heavy_week: Minutes = 45 * hour,
  max_week_cut: Minutes = hour,

  // Someone who's fully rested may go over their limit, `allowance` times in 28 days.
  max_extension: Minutes = hour,
  allowance: Count = 2,

  // A standby can depart `briefing` after they report, and a flight may be held for them.
  briefing: Minutes = 30,
  max_hold: Minutes = 90,
  last_resort: LastResort = :drop_leg,

  // A plan that drops legs and ends away from the base counts as dropping this many more.
  away_penalty: Count = 2,
}

// The limit of the band that started most recently. Of two that start together, the stricter
// counts.
pub fn Rulebook.base_limit(self, reported: Time) -> Minutes {
  spec bands = [@day, @evening, @night]
  claim any band in bands {
    band.limit == result and every other in bands {
      band.age(reported) < other.age(reported)
        or (band.starts == other.starts and band.limit <= other.limit)
    }
  }

  @day.or_later(@evening, reported).or_later(@night, reported).limit
}

fn Band.or_later(self, other: Band, time: Time) -> Band {
  if @starts == other.starts {
    return Band { starts: @starts, limit: min(@limit, other.limit) }
  }

  if @age(time) < other.age(time) { self } else { other }
}

// How long before `time` the band last started.
fn Band.age(self, time: Time) -> Int {
  claim 0 <= result < full_day and clock.time_of_day(time - result) == @starts

  (time - @starts).floor_mod(full_day)
}
