// A slider for the delay, whose track shows what each delay would call for.
import ../desk
import ../rules/clock { time_text }
import ../rules/outlook { Period }
import ../rules/sheet { Delay, Sheet, max_delay }
import ./advice
import ./drag { delay_drag }
import ./field { Field }
import ./styles

pub view DelaySlider() {
  // The outlook doesn't depend on the delay, so it isn't worked out again as the slider moves.
  live undelayed = Sheet { ..desk.sheet, delay: 0 }
  live periods = outlook.outlook(@undelayed, desk.rules)
  live delay = Int(desk.sheet.delay)

  <section class="delay" aria-label="Delay and outlook">
    <label>
      "Delay"
      <Field
        label="Delay"
        saved={@delay}
        format={:length(:minutes, 0, max_delay)}
        blocks={:copying_the_note}
        on.change={desk.set_delay(value)}
      />
    </label>
    <p class="caption">"Slide to see what each delay would call for, on the answers so far."</p>
    <div class="slider">
      <div class="periods">
        for period in @periods {
          <span
            data-kind={styles.kind_name(period.kind)}
            style.flex-grow="{period.to - period.from + 1}"
          ></span>
        }
      </div>
      <Slider delay={@delay}/>
    </div>
    <ul class="outlook">
      for period in @periods {
        <li
          data-kind={styles.kind_name(period.kind)}
          aria-current={period.from <= @delay <= period.to}
        >
          "{advice.title(period.kind)} " <small>{extent(period)}</small>
        </li>
      }
    </ul>
  </section>
}

view Slider(delay: Int) {
  live drag = delay_drag()

  <input
    type="range"
    aria-label="Slide the delay"
    aria-valuetext={clock.length_text(delay)}
    min="0"
    max={max_delay}
    value={delay}
    on.input={@drag.slide(value)}
    on.change={@drag.end_step()}
    on.pointerdown={@drag.press(event.touch or event.pen, event.client_x, event.client_y)}
    on.pointermove={@drag.move(event.client_x, event.client_y)}
    on.pointerup={@drag.release()}
    on.pointercancel={@drag.cancel()}
    on.touchend={@drag.lift()}
    on.touchcancel={@drag.lift()}
  />
}

fn extent(period: Period) -> Text {
  if period.to < max_delay {
    "until {departure_after(period.to)}"
  } else {
    "from {departure_after(period.from)}"
  }
}

fn departure_after(delay: Delay) -> Text { time_text(Sheet { ..desk.sheet, delay }.expected()) }
