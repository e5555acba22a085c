// The two fields of a report, and what their text amounts to.
import ../rules/sheet { Correction, Report, Sheet }
import ./draft { Draft }
import ./format { Format }

pub data ReportDraft { time: Draft, legs: Draft }

pub type Submission = problem(Text) | first_report(Report) | correction(Correction)

pub fn ReportDraft.new(saved: Report?) -> ReportDraft {
  var draft = ReportDraft { time: Draft(:time, none), legs: Draft(:count, none) }
  draft.follow(saved)
  draft
}

pub fn ReportDraft.follow(edit self, saved: Report?) {
  @time.follow(saved.map(it => Int(it.time)))
  @legs.follow(saved.map(it => Int(it.legs_flown)))
}

pub fn ReportDraft.submission(self, sheet: Sheet, saved: Report?) -> Submission {
  time = @time.number() else return :problem(Format.time.help(@time.text))
  legs = @legs.number() else return :problem("Say how many legs have been flown, which may be 0.")
  if saved is none { return :first_report(sheet.read_report(time, legs)) }

  // Unlike a time, a count gains nothing by being typed again, and could undo a leg just marked.
  :correction(
    sheet.read_correction(
      if @time.entered() is not none { time } else { none },
      if @legs.is_changed() { legs } else { none },
    )
  )
}
