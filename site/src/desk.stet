// The page's state: what has been entered, which is saved in the browser, and what follows from it.
import json { Json }
import locale
import storage
import extra/undo { History }
import ./rules/clock { DeviceMinute, TimeOfDay }
import ./rules/examples { Example }
import ./rules/flown
import ./rules/history { Answer, Topic }
import ./rules/interview
import ./rules/rulebook { Rulebook }
import ./rules/search
import ./rules/sheet { Correction, Delay, Entry, Report, Sheet }
import ./rules/shelf { as_found_in, put_aside }
import ./rules/timekeeping
import ./rules/warnings

pub data Saved {
  sheet: Sheet,
  rules: Rulebook = Rulebook {},
  flights_begun: Int = 0,
  shelf: List<Sheet> = [],
}

Saved is Json

// Each change and each Undo has a number, so that a caller can tell if theirs is still the last.
pub type Step = Int

pub var last_step: Step = 0
var earlier = History<Saved>.new()
var device_minute = minute_of(Clock.now())

// Undoing after another tab's change would erase that change, so the steps are forgotten.
live store =
  storage.slot("desk", Saved { sheet: Example.fog.sheet() }, on.outside_change: @earlier.clear())

pub live is_unreadable = @store.is_unreadable

// All that has been entered, which a minute passing doesn't change.
pub live entered = @store.value

pub live sheet = timekeeping.as_of(@store.value.sheet, @device_minute)
pub live rules = @store.value.rules
pub live earlier_flights = @store.value.shelf

// Views take this as their key, so that nothing half typed for one flight is left for the next.
// It's saved so that it follows Undo and other tabs.
pub live flights_begun = @store.value.flights_begun

pub live day = @sheet.day(@rules)
pub live recommended = if @day is some(today) { search.recommend(today) } else { none }

pub live warnings = if @day is some(today) { warnings.warnings(today, @recommended) } else { [] }

pub live questions = if @day is some(today) { interview.questions(today) } else { [] }

// Whether no open question could change the recommendation.
pub live is_settled = @day is not none and interview.is_settled(@questions)

pub live can_undo = @earlier.can_undo()

// Makes a change and saves it, as one step that can be undone.
pub fn change(make_change: pure fn(edit Saved)) {
  @last_step += 1
  before = copy @store.value
  @store.change(make_change)
  if @store.value != before { @earlier.record(before) }
}

// Makes a change as part of the last step.
pub fn amend(make_change: pure fn(edit Saved)) { @store.change(make_change) }

pub fn undo() {
  @last_step += 1
  latest = copy @store.value
  var restored = copy latest
  if @earlier.undo(edit restored) { @store.set(with_latest_clocks(restored, latest)) }
}

// Undo takes back what was entered. It starts or stops no clock, and takes back none of its
// minutes. So each flight that it restores gets the clock that the same flight has in `latest`.
fn with_latest_clocks(restored: Saved, latest: Saved) -> Saved {
  open = if restored.flights_begun == latest.flights_begun {
    // An edit is being undone, so it's the flight that's open, though its entries differ.
    timekeeping.with_clock_of(restored.sheet, latest.sheet)
  } else {
    // The opening of another flight is being undone, which put this one on the shelf.
    as_found_in(restored.sheet, latest.shelf)
  }

  // Each of these is still on the shelf, or is the open one, which was taken from there.
  flights = [latest.sheet] + latest.shelf
  Saved { ..restored, sheet: open, shelf: restored.shelf.map(kept => as_found_in(kept, flights)) }
}

// The rulebook is kept, and so is the flight that's replaced.
pub fn begin(next: Sheet) {
  change(it => {
    it.shelf = put_aside(it.shelf, it.sheet, next)
    it.sheet = copy next
    it.flights_begun += 1
  })
}

pub fn change_entry(id: Int, make_change: pure fn(edit Entry)) {
  change(it => it.sheet.change_entry(id, make_change))
}

pub fn report(id: Int, given: Report) { change_entry(id, it => it.post = :on_duty(given)) }

pub fn correct(id: Int, correction: Correction) { change(it => it.sheet.correct(id, correction)) }

pub fn answer(id: Int, topic: Topic, given: Answer) {
  change(it => it.sheet.answer(id, topic, given))
}

pub fn set_delay(delay: Delay) { change(it => it.sheet.delay = delay) }

// A minute passing saves nothing, so it's no step for Undo, and no change to another tab. Timers
// pause while a device sleeps, so this looks every second, and doesn't just wait out the minute.
task keep_time {
  run while @store.value.sheet.running_from is not none

  loop {
    _ = read_device()
    await sleep(1s - 1ms * Clock.now().ms().floor_mod(1000))
  }
}

fn read_device() -> DeviceMinute {
  @device_minute = minute_of(Clock.now())
  @device_minute
}

fn minute_of(moment: Moment) -> DeviceMinute { moment.seconds().floor_div(60) }

fn local_time(minute: DeviceMinute) -> TimeOfDay {
  moment = Moment.from_seconds(minute * 60)
  clock.time_of_day(minute_of(moment + (locale.utc_offset(moment) else 0s)))
}

pub fn new_flight() -> Sheet {
  minute = read_device()
  Sheet { ..examples.blank(local_time(minute)), running_from: minute }
}

// Makes a change that goes by the time now, to which the saved flight is brought up first.
fn change_at(minute: DeviceMinute, make_change: pure fn(edit Sheet)) {
  change(it => {
    it.sheet = timekeeping.as_of(it.sheet, minute)
    make_change(edit it.sheet)
  })
}

// The minute may have turned since the button was drawn, and made it too late.
pub fn mark_flown(stop_id: Int) {
  minute = read_device()
  if flown.obstacle(@sheet) is none { change_at(minute, it => it = flown.mark(it, stop_id)) }
}

pub fn schedule(time: TimeOfDay) { change_at(read_device(), it => it.schedule(time)) }

pub fn set_now(now: TimeOfDay) { change_at(read_device(), it => it.set_now(now)) }

pub fn take_time_from_device() {
  minute = read_device()
  now = local_time(minute)
  change_at(minute, it => it.set_now(now))
}

pub fn set_running(is_running: Bool) {
  minute = read_device()
  @store.change(it => timekeeping.set_running(edit it.sheet, is_running, minute))
}
