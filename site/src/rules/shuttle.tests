// The flight that many of the tests start from, and the parts to vary it with.
import ./duty { Role }
import ./history { History }
import ./samples { at }
import ./sheet { Entry, Post, Report, Sheet, Stop }

pub const usual = History {
  rest: :or_better(12 * 60),
  week: :or_better(45 * 60),
  extensions: :known(2),
}

pub fn entry(id: Int, name: Str, role: Role, post: Post) -> Entry {
  Entry { id, name, role, post, history: usual }
}

pub fn stops(airports: [Str]) -> List<Stop> {
  List.filled_by(airports.size, id => Stop { id, airport: airports[id], flying: 60 })
}

// With no hold, the legs leave at 14:10, 15:50, 17:30 and 19:10. Ana can fly only the first two.
pub fn shuttle() -> Sheet {
  Sheet {
    flight: "Tern 7",
    now: at(13, 40),
    scheduled: at(10, 10),
    delay: 4 * 60,
    base: "OPO",
    origin: "OPO",
    stops: stops(["MAD", "OPO", "LIS", "OPO"]),
    turnaround: 40,
    people: [
      entry(1, "Ana", :captain, :on_duty(Report { time: at(6), legs_flown: 2 })),
      entry(2, "Ben", :first_officer, :on_duty(Report { time: at(13), legs_flown: 0 })),
      entry(3, "Cal", :captain, :on_standby(3 * 60)),
    ],
  }
}

// The shuttle's crew with no standby, on its first legs alone. They're due at 14:10, with no delay.
pub fn short_day(legs: Size, ana: Report = Report { time: at(6), legs_flown: 2 }) -> Sheet {
  var sheet = Sheet { ..shuttle(), scheduled: at(14, 10), delay: 0 }
  sheet.stops.truncate(legs)
  sheet.remove_person(3)
  sheet.people[0].post = :on_duty(ana)
  sheet
}
