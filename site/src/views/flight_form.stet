// The flight's times, and the legs that are left.
import icons { Icon }
import ../desk
import ../rules/clock { full_day }
import ../rules/day { max_legs }
import ../rules/sheet { Stop }
import ../rules/timekeeping
import ./field { ClockField, Field }
import ./format { in_minutes }

pub view FlightForm() {
  sheet = desk.sheet

  <section class="panel" aria-label="Flight">
    <header>
      <h2>"Flight"</h2>
      <button class="ghost small" on.click={desk.take_time_from_device()}>
        <Icon name={icons.clock}/>"Take the time now from this device"
      </button>
    </header>
    <div class="fields">
      <label>
        "Flight name"
        <input
          class="name"
          value={sheet.flight}
          on.change={desk.change(it => it.sheet.flight = copy value)}
        />
      </label>
      <label>
        "Base"
        <input
          class="airport"
          value={sheet.base}
          on.change={desk.change(it => it.sheet.base = copy value)}
        />
      </label>
      <label>
        "Time now"
        <ClockField
          label="Time now"
          now={sheet.now}
          setting={timekeeping.setting(sheet)}
          on.change={desk.set_now(value)}
        />
      </label>
      <label>
        "Scheduled"
        <Field
          label="Scheduled"
          saved={sheet.scheduled}
          format={:time}
          on.change={desk.schedule(value)}
        />
      </label>
    </div>
    <p class="muted">
      "Give every time by the same 24-hour clock. Setting the time now decides afresh which day each is on."
    </p>
    <h2>"Legs still to fly"</h2>
    <div class="fields">
      <label>
        "Leaving from"
        <input
          class="airport"
          value={sheet.origin}
          on.change={desk.change(it => it.sheet.origin = copy value)}
        />
      </label>
      <label>
        "Time on the ground between legs"
        <Field
          label="Time on the ground between legs"
          saved={sheet.turnaround}
          format={in_minutes}
          on.change={desk.change(it => it.sheet.turnaround = value)}
        />
      </label>
    </div>
    <ul class="rows" tabindex="-1">
      for index, stop in sheet.stops { <StopRow number={index + 1} stop={stop}/> }
    </ul>
    <div>
      <button
        disabled={sheet.stops.size == max_legs}
        on.click={desk.change(it => it.sheet.add_stop())}
      >
        <Icon name={icons.plus}/>"Add a leg"
      </button>
    </div>
  </section>
}

view StopRow(number: Int, stop: Stop) {
  id = stop.id

  <li>
    <span class="muted">"Leg {number} to"</span>
    <input
      class="airport"
      aria-label="Destination of leg {number}"
      value={stop.airport}
      on.change={desk.change(it => it.sheet.change_stop(id, leg => leg.airport = copy value))}
    />
    <span class="muted wide-only">"takes"</span>
    <Field
      label="Length of leg {number}"
      saved={stop.flying}
      format={:length(:minutes, 10, full_day)}
      on.change={desk.change(it => it.sheet.change_stop(id, leg => leg.flying = value))}
    />
    <button
      class="ghost icon"
      aria-label="Remove leg {number}"
      disabled={desk.sheet.stops.size == 1}
      on.click={desk.change(it => it.sheet.remove_stop(id))}
    >
      <Icon name={icons.x}/>
    </button>
  </li>
}
