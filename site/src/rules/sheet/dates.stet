// Which day each time is on.
//
// A report or a scheduled departure is saved with no date. Beside it is a `read_at`, which is a
// point on the flight's clock, counted as `elapsed` is. The time's day is always worked out as if
// it were still that point, so it stays put however long the clock runs.
//
// Only this file chooses a `read_at`, and it does so in three ways.
// - A time that's typed is read at the present. So is every time, when the time now is set.
// - A time whose day is already known is pinned to it, by being read at that very time, which may
//   be in the future. Marking a leg does this for the new schedule and for each report.
// - A report whose count of legs is corrected gets one of those or keeps its own, as `corrected`
//   says.
part of sheet

// How long after the time now someone who has flown no legs may be due to report.
pub const max_report_ahead = 4 * hour

// What was changed in a report. The rest is none, so that it can't overwrite anything newer.
pub type Correction { time: TimeOfDay?, legs_flown: Count?, made_at: Elapsed }

// What the time was when the clock had run this long.
fn Sheet.time_at(self, elapsed: Elapsed) -> Time { @now - (@elapsed - elapsed) }

// The `read_at` that pins a time to its day, which is how long the clock had run then, or will
// have.
fn Sheet.elapsed_at(self, time: Time) -> Elapsed { @elapsed + (time - @now) }

pub fn Sheet.scheduled_time(self) -> Time {
  clock.nearest_time(@scheduled, @time_at(@scheduled_read_at))
}

pub fn Sheet.report_time(self, report: Report) -> Time {
  // With no legs flown, a time up to 4 hours ahead is still to come. Any other is in the past day.
  spec then = @time_at(report.read_at)
  spec ahead = (report.time - then).floor_mod(24 * 60)
  claim if report.legs_flown == 0 and ahead <= 4 * 60 {
    result == then + ahead
  } else {
    clock.time_of_day(result) == report.time and then - 24 * 60 < result <= then
  }

  furthest = if report.legs_flown == 0 { max_report_ahead } else { 0 }
  clock.last_time(report.time, @time_at(report.read_at) + furthest)
}

// A report that has just been typed.
pub fn Sheet.read_report(self, time: TimeOfDay, legs_flown: Count) -> Report {
  Report { time, legs_flown, read_at: @elapsed }
}

// A correction that has just been typed.
pub fn Sheet.read_correction(self, time: TimeOfDay?, legs_flown: Count?) -> Correction {
  Correction { time, legs_flown, made_at: @elapsed }
}

// A scheduled departure that has just been typed.
pub fn Sheet.schedule(edit self, time: TimeOfDay) {
  claim @scheduled_time() == clock.nearest_time(time, @now)

  @scheduled = time
  @scheduled_read_at = @elapsed
}

// Every time that has been entered is read afresh by the new time now.
pub fn Sheet.set_now(edit self, now: TimeOfDay) {
  claim @now == now and @scheduled_time() == clock.nearest_time(old @scheduled, now)
  claim @people.size == old @people.size and every place, entry in old @people {
    @people[place]
      == if entry.report() is some(report) {
        Entry { ..entry, post: :on_duty(Report { ..report, read_at: @elapsed }) }
      } else {
        entry
      }
  }

  @now = now
  @scheduled_read_at = @elapsed
  for edit entry in @people {
    if entry.report() is some(report) {
      entry.post = :on_duty(Report { ..report, read_at: @elapsed })
    }
  }
}

// Pins the scheduled departure to this very time, however far that is from now.
pub fn Sheet.reschedule(edit self, time: Time) {
  claim @scheduled_time() == time

  @scheduled = clock.time_of_day(time)
  @scheduled_read_at = @elapsed_at(time)
}

// The same report with a new count. It's pinned, since one that was entered ahead of time would
// otherwise become yesterday's once it had a leg.
pub fn Sheet.recounted(self, report: Report, legs_flown: Count) -> Report {
  claim result.legs_flown == legs_flown and @report_time(result) == @report_time(report)

  Report { time: report.time, legs_flown, read_at: @elapsed_at(@report_time(report)) }
}

pub fn Sheet.correct(edit self, id: Int, correction: Correction) {
  claim self == Sheet { ..old self, people: @people }
  claim @people.size == old @people.size and every place, entry in old @people {
    if entry.id == id and entry.report() is some(before) {
      @people[place] == Entry { ..entry, post: @people[place].post }
        and @people[place].report() is some(after)
        and changes_no_more(old self, correction, before, after)
    } else {
      @people[place] == entry
    }
  }

  @people = @people.map(entry => {
    if entry.id == id and entry.report() is some(report) {
      Entry { ..entry, post: :on_duty(@corrected(report, correction)) }
    } else {
      entry
    }
  })
}

fn Sheet.corrected(self, report: Report, correction: Correction) -> Report {
  claim changes_no_more(self, correction, report, result)

  legs_flown = correction.legs_flown else report.legs_flown
  if correction.time is some(time) {
    return Report { time, legs_flown, read_at: correction.made_at }
  }

  if legs_flown == report.legs_flown { return report }

  // A report that was entered ahead of time is pinned if it has since come, so that it doesn't
  // become yesterday's. If it hasn't, it's read at the present, where a leg puts it in the past.
  // Any other keeps its `read_at`, since that never moves back.
  pinned_if_come = min(@elapsed_at(@report_time(report)), correction.made_at)
  Report { time: report.time, legs_flown, read_at: max(report.read_at, pinned_if_come) }
}

// A time that's left alone keeps its day too, unless that turns on the new count.
spec fn changes_no_more(
  sheet: Sheet,
  correction: Correction,
  before: Report,
  after: Report,
) -> Bool {
  has_come = sheet.report_time(before) <= sheet.now + (correction.made_at - sheet.elapsed)
  keeps_its_day = if after.legs_flown == 0 {
    before.legs_flown == 0
  } else {
    before.legs_flown > 0 or has_come
  }

  after.legs_flown == (correction.legs_flown else before.legs_flown)
    and after.time == (correction.time else before.time)
    and if correction.time is not none {
      after.read_at == correction.made_at
    } else {
      not keeps_its_day or sheet.report_time(after) == sheet.report_time(before)
    }
}
