// Finds the ways to finish the day.
import ./day { Day }
import ./duty { Person }
import ./plan { Cover, Plan, has_no_standby_twice, is_legal, is_legal_cover }
import ./rulebook { Count }

// The least disruptive plan, or none if not even one leg can be flown.
pub fn recommend(day: Day) -> Plan? {
  claim if result is some(best) { is_legal(day, best) }

  // A crew is told to go ahead whenever it may, and only then.
  claim (result is some(best) and best.kind(day) == :go_ahead) == (day.expected <= day.latest())

  if day.expected <= day.latest() { Plan.as_rostered(day) } else { plans(day).first() }
}

// Every plan that the page may offer, with the least disruptive first.
pub fn plans(day: Day) -> List<Plan> {
  claim every found in result { is_legal(day, found) }

  // An extension is never offered to someone who has used up their allowance, or who may have.
  claim every found in result {
    every seat, cover in found.covers {
      if cover is :extended(_) {
        day.crew[seat].history.extensions is :known(used) and used < day.rules.allowance
      }
    }
  }

  var candidates = List<Plan>()
  for legs in 1..=day.legs.size {
    for departure in departures(day) {
      for first_choice in FirstChoice.all {
        if attempt(day, legs, departure, first_choice) is some(found) { candidates.push(found) }
      }
    }
  }

  candidates.sorted_by(found => found.disruption(day))
}

// Leaving later only ever tires a crew, so the only reason to wait is for a standby to be ready.
fn departures(day: Day) -> List<Int> {
  var times: List<Int> = [day.expected]
  for standby in day.standbys {
    ready = ready_time(day, standby)
    if day.expected < ready <= day.expected + day.rules.max_hold { times.push(ready) }
  }

  times
}

pub fn ready_time(day: Day, standby: Person) -> Int { standby.reported + day.rules.briefing }

// What to try first for someone who's out of hours. Trying extensions first calls the fewest
// standbys, and trying standbys first gives the controller an alternative.
type FirstChoice = extension | standby

// Fills each seat in turn. Any standby who can take a seat can take every seat of that role, so no
// choice here has to be taken back.
fn attempt(day: Day, legs: Count, departure: Int, first_choice: FirstChoice) -> Plan? {
  require 1 <= legs <= day.legs.size
  require day.expected <= departure <= day.expected + day.rules.max_hold
  claim if result is some(found) { is_legal(day, found) }

  var covers = List<Cover>()
  for person in day.crew {
    if departure <= day.latest_for(person, legs) {
      covers.push(:as_rostered)
      continue
    }

    extension = extension_for(day, person, legs, departure)
    standby = standby_for(day, person, legs, departure, covers)
    covers.push(match first_choice {
      :extension => extension else try standby
      :standby => standby else try extension
    })
  }

  if is_held_for_nobody(day, departure, covers) { return none }
  Plan { legs, departure, covers }
}

fn extension_for(day: Day, person: Person, legs: Count, departure: Int) -> Cover? {
  minutes = departure - day.latest_for(person, legs)
  if minutes > day.rules.max_extension { return none }
  if person.obstacle_to_extension(day.rules) is not none { return none }
  :extended(minutes)
}

// The first standby in the list who can take this person's seat, and hasn't taken another.
fn standby_for(day: Day, person: Person, legs: Count, departure: Int, filled: [Cover]) -> Cover? {
  for index, standby in day.standbys {
    if standby.role != person.role or filled.has(:replaced(index)) { continue }
    if ready_time(day, standby) <= departure <= day.latest_for(standby, legs) {
      return :replaced(index)
    }
  }

  none
}

fn is_held_for_nobody(day: Day, departure: Int, covers: [Cover]) -> Bool {
  departure > day.expected and not covers.any(cover => {
    cover is :replaced(index) and ready_time(day, day.standbys[index]) == departure
  })
}
