// A drag of the delay's slider, by finger, mouse or key, from its start to its end.
import ../desk { Step }
import ../rules/sheet { Delay }

// How many pixels a finger may wander and still be tapping.
const tap_radius = 10.0

// It isn't yet known what a finger that has only `landed` will do. Once the page scrolls, there are
// no more pointer events, so only a touch event tells when it's lifted.
type Finger = lifted | landed(x: F64, y: F64) | setting | scrolling

// A browser moves a slider as soon as a finger lands on it. That delay is held back until the touch
// turns out to be a tap or a sideways drag, and is never used if it scrolls the page.
pub helper delay_drag() {
  var finger = Finger.lifted
  var held: Delay? = none

  // The drag's first change is a step, and the rest are added to it, so that Undo takes back all.
  var step: Step? = none

  pub fn press(is_touch: Bool, x: F64, y: F64) {
    @held = none
    if is_touch { @finger = :landed(x, y) }
  }

  pub fn move(x: F64, y: F64) {
    :landed(from_x, from_y) = @finger else return
    (across, down) = ((x - from_x).abs(), (y - from_y).abs())
    if max(across, down) < tap_radius { return }
    if across > down { start_setting() } else { @finger = :scrolling }
  }

  // The browser has moved the slider to this delay.
  pub fn slide(to: Delay) {
    match @finger {
      :lifted | :setting => set_delay(to)
      :landed(_, _) => @held = to
      :scrolling => {}
    }
  }

  pub fn release() {
    if @finger is :landed(_, _) { start_setting() }
    lift()
  }

  // The browser has taken the touch over.
  pub fn cancel() {
    if @finger == :setting and @step == desk.last_step { desk.undo() }
    @finger = :scrolling
  }

  pub fn lift() {
    @finger = :lifted
    end_step()
  }

  pub fn end_step() { @step = none }

  fn start_setting() {
    @finger = :setting
    if @held is some(to) { set_delay(to) }
  }

  fn set_delay(to: Delay) {
    if to == desk.sheet.delay { return }
    if @step == desk.last_step { desk.amend(it => it.sheet.delay = to) } else { desk.set_delay(to) }
    @step = desk.last_step
  }
}
