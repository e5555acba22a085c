// Which legs and which limit the table of answers shows for each person.
import ./day { Day }
import ./duty { Limit, Person }
import ./plan { Plan, Stint }

pub data Working { stint: Stint, limit: Limit, is_called: Bool }

// A standby who's called has their part in the recommended plan. Anyone else is shown flying to the
// last leg, whatever is recommended.
pub fn for_person(day: Day, recommended: Plan?, id: Int) -> Working? {
  plan = recommended else Plan.as_rostered(day)
  called = as_called(day, plan, id)
  stint = called else try to_the_last_leg(day, plan.departure, id)
  Working {
    stint,
    limit: stint.person.limit(day.rules, stint.legs()),
    is_called: called is not none,
  }
}

fn as_called(day: Day, plan: Plan, id: Int) -> Stint? {
  for seat in 0..day.crew.size {
    if plan.standby_stint(day, seat) is some(stint) and stint.person.id == id { return stint }
  }

  none
}

// A standby would join where the route first leaves their airport, or at its start if it never
// does.
fn to_the_last_leg(day: Day, departure: Int, id: Int) -> Stint? {
  (to, ends) = (day.legs.size, departure + day.work(day.legs.size))
  if day.standbys.first_where(it => it.id == id) is some(standby) {
    from = day.first_leg_for(standby) else 0
    Stint { person: day.as_called(standby, day.takeoff(departure, from)), from, to, ends }
  } else {
    Stint { person: try day.crew.first_where(it => it.id == id), from: 0, to, ends }
  }
}
