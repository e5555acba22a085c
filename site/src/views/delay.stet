// A slider for the delay, whose track shows what each delay would call for.
import ../desk
import ../rules/clock { time_text }
import ../rules/outlook { Period }
import ../rules/sheet { Delay, Sheet, max_delay }
import ./advice
import ./field { Field }

pub view DelaySlider() {
  // The outlook doesn't depend on the delay, so it isn't worked out again as the slider moves.
  live undelayed = Sheet { ..desk.sheet, delay: 0 }
  live periods = outlook.outlook(@undelayed, desk.rules)
  live delay = Int(desk.sheet.delay)

  <section class="delay" aria-label="Delay and outlook">
    <label>
      "Delay"
      <Field
        label="Delay"
        saved={@delay}
        format={:length(:minutes, 0, max_delay)}
        blocks={:copying_the_note}
        on.change={desk.set_delay(value)}
      />
    </label>
    <p class="caption">"Slide to see what each delay would call for, on the answers so far."</p>
    <div class="slider">
      <div class="periods">
        for period in @periods {
          <span
            data-kind={period.kind?.name else "none"}
            style.flex-grow="{period.to - period.from + 1}"
          ></span>
        }
      </div>
      <Slider delay={@delay}/>
    </div>
    <ul class="outlook">
      for period in @periods {
        <li
          data-kind={period.kind?.name else "none"}
          aria-current={period.from <= @delay <= period.to}
        >
          "{advice.title(period.kind)} " <small>{extent(period)}</small>
        </li>
      }
    </ul>
  </section>
}

// How many pixels a finger may wander and still be tapping.
const tap_radius = 10.0

// It isn't yet known what a finger that has only `landed` will do. Once the page scrolls, there are
// no more pointer events, so only a touch event tells when it's lifted.
type Finger = lifted | landed(x: F64, y: F64) | setting | scrolling

// A browser moves a slider as soon as a finger lands on it. That delay is held back until the touch
// turns out to be a tap or a sideways drag, and is never used if it scrolls the page.
view Slider(delay: Int) {
  var finger = Finger.lifted
  var held: Delay? = none

  fn slide(to: Delay) {
    match @finger {
      :lifted | :setting => desk.slide_delay(to)
      :landed(_, _) => @held = to
      :scrolling => {}
    }
  }

  fn start_setting() {
    @finger = :setting
    if @held is some(to) { desk.slide_delay(to) }
  }

  fn lift() {
    @finger = :lifted
    desk.finish_sliding()
  }

  <input
    type="range"
    aria-label="Slide the delay"
    aria-valuetext={clock.length_text(delay)}
    min="0"
    max={max_delay}
    value={delay}
    on.input={slide(value)}
    on.change={desk.finish_sliding()}
    on.pointerdown={
      @held = none
      if event.touch or event.pen { @finger = :landed(event.client_x, event.client_y) }
    }
    on.pointermove={
      :landed(x, y) = @finger else return
      (across, down) = ((event.client_x - x).abs(), (event.client_y - y).abs())
      if max(across, down) < tap_radius { return }
      if across > down { start_setting() } else { @finger = :scrolling }
    }
    on.pointerup={
      if @finger is :landed(_, _) { start_setting() }
      lift()
    }
    on.pointercancel={
      if @finger == :setting { desk.cancel_sliding() }
      @finger = :scrolling
    }
    on.touchend={lift()}
    on.touchcancel={lift()}
  />
}

fn extent(period: Period) -> Text {
  if period.to < max_delay {
    "until {departure_after(period.to)}"
  } else {
    "from {departure_after(period.from)}"
  }
}

fn departure_after(delay: Delay) -> Text { time_text(Sheet { ..desk.sheet, delay }.expected()) }
