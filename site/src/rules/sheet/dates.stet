// Which day each time is on.
part of sheet

// How long after the time now someone who has flown no legs may be due to report.
pub const max_report_ahead = 4 * hour

// What was changed in a report. The rest is none, so that it can't overwrite anything newer.
pub data Correction { time: TimeOfDay?, legs_flown: Count?, made_at: Elapsed }

// What the time was when the clock had run this long.
fn Sheet.time_at(self, elapsed: Elapsed) -> Time { @now - (@elapsed - elapsed) }

// How long the clock had run, or will have, at this time. A time that's read then keeps its day.
pub fn Sheet.elapsed_at(self, time: Time) -> Elapsed { @elapsed + (time - @now) }

pub fn Sheet.scheduled_time(self) -> Time {
  clock.nearest_time(@scheduled, @time_at(@scheduled_read_at))
}

pub fn Sheet.report_time(self, report: Report) -> Time {
  // With no legs flown, a time up to 4 hours ahead is still to come. Any other is in the past day.
  spec then = @time_at(report.read_at)
  spec ahead = (report.time - then).floor_mod(24 * 60)
  claim if report.legs_flown == 0 and ahead <= 4 * 60 {
    result == then + ahead
  } else {
    clock.time_of_day(result) == report.time and then - 24 * 60 < result <= then
  }

  furthest = if report.legs_flown == 0 { max_report_ahead } else { 0 }
  clock.last_time(report.time, @time_at(report.read_at) + furthest)
}

pub fn Sheet.schedule(edit self, time: TimeOfDay) {
  claim @scheduled_time() == clock.nearest_time(time, @now)

  @scheduled = time
  @scheduled_read_at = @elapsed
}

// Every time that has been entered is read afresh by the new time now.
pub fn Sheet.set_now(edit self, now: TimeOfDay) {
  claim @now == now and @scheduled_time() == clock.nearest_time(old @scheduled, now)
  claim @people.size == old @people.size and every place, entry in old @people {
    @people[place]
      == if entry.report() is some(report) {
        Entry { ..entry, post: :on_duty(Report { ..report, read_at: @elapsed }) }
      } else {
        entry
      }
  }

  @now = now
  @scheduled_read_at = @elapsed
  for edit entry in @people {
    if entry.report() is some(report) {
      entry.post = :on_duty(Report { ..report, read_at: @elapsed })
    }
  }
}

pub fn Sheet.correct(edit self, id: Int, correction: Correction) {
  claim self == Sheet { ..old self, people: @people }
  claim @people.size == old @people.size and every place, entry in old @people {
    if entry.id == id and entry.report() is some(before) {
      @people[place] == Entry { ..entry, post: @people[place].post }
        and @people[place].report() is some(after)
        and changes_no_more(old self, correction, before, after)
    } else {
      @people[place] == entry
    }
  }

  @people = @people.map(entry => {
    if entry.id == id and entry.report() is some(report) {
      Entry { ..entry, post: :on_duty(@corrected(report, correction)) }
    } else {
      entry
    }
  })
}

fn Sheet.corrected(self, report: Report, correction: Correction) -> Report {
  claim changes_no_more(self, correction, report, result)

  legs_flown = correction.legs_flown else report.legs_flown
  if correction.time is some(time) {
    return Report { time, legs_flown, read_at: correction.made_at }
  }

  if legs_flown == report.legs_flown { return report }

  // A report that was entered ahead of time, and has since come, mustn't become yesterday's.
  come_at = min(@elapsed_at(@report_time(report)), correction.made_at)
  Report { time: report.time, legs_flown, read_at: max(report.read_at, come_at) }
}

// A time that's left alone keeps its day too, unless that turns on the new count.
spec fn changes_no_more(
  sheet: Sheet,
  correction: Correction,
  before: Report,
  after: Report,
) -> Bool {
  has_come = sheet.report_time(before) <= sheet.now + (correction.made_at - sheet.elapsed)
  keeps_its_day = if after.legs_flown == 0 {
    before.legs_flown == 0
  } else {
    before.legs_flown > 0 or has_come
  }

  after.legs_flown == (correction.legs_flown else before.legs_flown)
    and after.time == (correction.time else before.time)
    and if correction.time is not none {
      after.read_at == correction.made_at
    } else {
      not keeps_its_day or sheet.report_time(after) == sheet.report_time(before)
    }
}
