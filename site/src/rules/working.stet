// Which legs and which limit the table of answers shows for each person.
import ./day { Day }
import ./duty { Limit, Person }
import ./plan { Plan, Stint }

pub data Working { stint: Stint, limit: Limit, is_called: Bool }

// A standby who's called has their part in the recommended plan. Anyone else is shown flying to the
// last leg, whatever is recommended.
pub fn for_person(day: Day, recommended: Plan?, id: Int) -> Working? {
  plan = recommended else Plan.as_rostered(day)
  called = as_called(day, plan, id)
  stint = called
    else if day.standbys.first_where(it => it.id == id) is some(standby) {
      if_called(day, plan.departure, standby)
    } else {
      try Plan.as_rostered(day).rostered_stint(day, try day.crew.find_where(it => it.id == id))
    }

  Working {
    stint,
    limit: stint.person.limit(day.rules, stint.legs()),
    is_called: called is not none,
  }
}

fn as_called(day: Day, plan: Plan, id: Int) -> Stint? {
  for seat in 0..day.crew.size {
    if plan.standby_stint(day, seat) is some(stint) and stint.person.id == id { return stint }
  }

  none
}

// They'd join where the route first leaves their airport, or at its start if it never does.
fn if_called(day: Day, departure: Int, standby: Person) -> Stint {
  from = day.first_leg_for(standby) else 0
  Stint {
    person: day.as_called(standby, day.takeoff(departure, from)),
    from,
    to: day.legs.size,
    ends: departure + day.work(day.legs.size),
  }
}
