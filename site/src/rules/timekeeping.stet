// How a flight's time now follows the device's clock, and what that leaves alone.
import ./clock { DeviceMinute, TimeOfDay, full_day }
import ./rulebook { Rulebook }
import ./search
import ./sheet { Report, Sheet }

// The flight as it stands when the device's clock says `device`.
pub fn as_of(sheet: Sheet, device: DeviceMinute) -> Sheet {
  claim if sheet.running_from is none { result == sheet }

  from = sheet.running_from else return sheet
  Sheet { ..after(sheet, device - from), running_from: device }
}

// Starts the clock from the time shown, or stops it there.
pub fn set_running(edit sheet: Sheet, is_running: Bool, device: DeviceMinute) {
  claim (sheet.running_from is not none) == is_running
  claim if as_of(old sheet, device) returns before and as_of(sheet, device) returns shown {
    shown == Sheet { ..before, running_from: shown.running_from }
  }

  sheet = as_of(sheet, device)
  sheet.running_from = if is_running { device } else { none }
}

// What the clock would show if it had never run, which changes only when the time now is set.
pub fn setting(sheet: Sheet) -> TimeOfDay { clock.time_of_day(sheet.now - sheet.elapsed) }

// The same entries, at the point that another version's clock has reached, and running if that is.
pub fn with_clock_of(sheet: Sheet, other: Sheet) -> Sheet {
  Sheet { ..after(sheet, other.elapsed - sheet.elapsed), running_from: other.running_from }
}

// Whether two flights differ only in how long their clocks have run, and whether they still do.
pub fn has_same_entries(sheet: Sheet, other: Sheet) -> Bool { with_clock_of(sheet, other) == other }

fn after(sheet: Sheet, minutes: Int) -> Sheet {
  Sheet {
    ..copy sheet,
    now: clock.time_of_day(sheet.now + minutes),
    elapsed: sheet.elapsed + minutes,
  }
}

// Times count from the last midnight. This is how far that has moved once `minutes` have passed.
spec fn midnight_after(sheet: Sheet, minutes: Int) -> Int {
  (sheet.now + minutes).floor_div(full_day) * full_day
}

// The time now keeps pace with the device, and the scheduled departure and the reports stay put.
pub proof fn only_the_time_now_moves(
  sheet: Sheet,
  from: DeviceMinute,
  device: DeviceMinute,
  report: Report,
) {
  require sheet.running_from == from

  spec midnight = midnight_after(sheet, device - from)
  claim if as_of(sheet, device) returns later {
    midnight + later.now == sheet.now + (device - from)
      and midnight + later.scheduled_time() == sheet.scheduled_time()
      and midnight + later.report_time(report) == sheet.report_time(report)
  }
}

// Time passing never moves the latest departure, and once that has passed, nobody is told to go
// ahead.
pub proof fn the_latest_departure_holds(
  sheet: Sheet,
  rules: Rulebook,
  from: DeviceMinute,
  device: DeviceMinute,
) {
  require sheet.running_from == from
  claim if sheet.day(rules) returns some(before)
      and as_of(sheet, device) returns later
      and later.day(rules) returns some(day) {
    midnight_after(sheet, device - from) + day.latest() == before.latest()
      and if search.recommend(day) returns some(plan) and plan.kind(day) == :go_ahead {
        sheet.now + (device - from) <= before.latest()
      }
  }

  // Each person is the same but for whole days, so they keep their band and their limit.
  if sheet.day(rules) returns some(before)
      and as_of(sheet, device) returns later
      and later.day(rules) returns some(day) {
    (midnight, legs) = (midnight_after(sheet, device - from), day.legs.size)

    // The same people are on the crew, and none of their reports has moved.
    prove later.crew() == sheet.crew() and every entry in sheet.crew() {
      if entry.report() is some(report) {
        midnight + later.report_time(report) == sheet.report_time(report)
      }
    }

    prove day.crew.size == before.crew.size and every seat, person in day.crew {
      midnight + person.reported == before.crew[seat].reported
    }

    // Nor has the route changed.
    prove day.legs.size == before.legs.size
      and every leg in 0..legs { day.legs[leg] == before.legs[leg] }
    prove day.legs == before.legs
    prove every seat, person in day.crew {
      midnight + day.latest_for(person, legs) == before.latest_for(before.crew[seat], legs)
    }
  }
}
