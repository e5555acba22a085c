// The departure board, which keeps the answer in sight whatever is being edited.
import icons { Icon }
import ../desk
import ../rules/clock { length_text, time_text }
import ../rules/day { Day }
import ../rules/flown { MarkingObstacle }
import ../rules/plan { Kind }
import ../rules/rulebook { max_count }
import ../rules/sheet { Delay, max_delay }
import ./advice
import ./styles

pub view Board() {
  <section class="board" aria-label="Departure board">
    <Flight/>
    <div class="latest">
      <h2>
        "Latest departure" if not desk.questions.is_empty() { ", so far" }
      </h2>
      if desk.day is some(day) {
        <Flaps digits={clock.digits(day.latest())} note={clock.other_day(day.latest())}/>
        <Restriction day={day}/>
      } else {
        <Flaps digits="––:––" note={none}/>
        <p>"It shows once everyone on the crew has a report time."</p>
      }
    </div>
    <Verdict/>
  </section>
}

view Flight() {
  sheet = desk.sheet
  legs = sheet.legs()

  <div class="flight">
    <h2>
      if sheet.flight.is_blank() { "New flight" } else { {sheet.flight} }
    </h2>
    <p class="route">"{legs[0].from.name} → {legs.map(leg => leg.to.name).join(" → ")}"</p>
    <MarkFlown/>
    <dl class="times">
      <div><dt>"Now"</dt><dd>{time_text(sheet.now)}</dd></div>
      <div><dt>"Scheduled"</dt><dd>{time_text(sheet.scheduled_time())}</dd></div>
      <div><dt>"Expected"</dt><dd class="expected">{time_text(sheet.expected())}</dd></div>
    </dl>
    if advice.waiting(sheet) is some(reason) { <p id="waiting">{reason}</p> }
    <ClockControl is_running={sheet.running_from is not none}/>
  </div>
}

// The button goes on to the next leg at once, so the second half of a double click is ignored.
view MarkFlown() {
  // The delay's growth is mentioned until the flight, its first leg or its delay changes.
  live standing = (desk.flights_begun, desk.sheet.stops[0].id, desk.sheet.delay)
  var grown_to: (Int, Int, Delay)? = none

  fn mark(stop_id: Int) {
    delay = copy desk.sheet.delay
    desk.mark_flown(stop_id)
    @grown_to = if desk.sheet.delay > delay { @standing } else { none }
  }

  sheet = desk.sheet
  leg = sheet.legs()[0]
  obstacle = flown.obstacle(sheet)

  <p class="flown" aria-live="polite">
    <button
      class="small"
      disabled={obstacle is not none}
      aria-describedby="cannot-mark"
      on.click={if event.click_count <= 1 { mark(sheet.stops[0].id) }}
    >
      <Icon name={icons.plane_landing}/>"Mark {leg.from.name} → {leg.to.name} as flown"
    </button>
    if @grown_to == @standing {
      <span id="delay-grew">
        "The delay is now {length_text(sheet.delay)}, to allow for time on the ground."
      </span>
    }
    if obstacle is some(reason) { <small id="cannot-mark">{why_not(reason)}</small> }
  </p>
}

fn why_not(obstacle: MarkingObstacle) -> Text {
  match obstacle {
    :last_leg => "The last leg can't be marked."
    :no_crew => "It can be marked once there's a crew."
    :not_reported => "It can be marked once everyone on the crew has a report time."
    :too_many_legs => "Someone has flown {max_count} legs, and no more can be counted."
    :too_late => "It can't be marked, since the delay would pass {length_text(max_delay)}."
  }
}

view ClockControl(is_running: Bool) {
  <p class="clock" class.stopped={not is_running}>
    <span id="clock">
      if is_running { "The clock is running." } else { "The clock is stopped." }
    </span>
    <button class="small" on.click={desk.set_running(not is_running)}>
      <Icon name={if is_running { icons.pause } else { icons.play }}/>
      if is_running { "Stop the clock" } else { "Start the clock" }
    </button>
  </p>
}

// A flap is keyed by what it shows, so a digit that changes is drawn afresh and flips into place.
view Flaps(digits: Str, note: Str?) {
  <p class="flaps">
    <span class="sr-only" id="latest">
      if note is some(day) { "{digits} {day}" } else { {digits} }
    </span>
    for place, char in digits.chars.list() key "{place}{char}" {
      <span class={if char == ':' { "colon" } else { "flap" }} aria-hidden="true">
        "{char}"
      </span>
    }
    if note is some(day) { <small aria-hidden="true">{day}</small> }
  </p>
}

view Restriction(day: Day) {
  <p id="restriction">
    "Set by " <strong>{advice.most_restricted(day)}</strong> "."
    if advice.doubt(day) is some(doubt) { " {doubt}" }
  </p>
}

table verdict(kind: Kind?) -> Str {
  some(:go_ahead)     => "Yes"
  some(:extend)       => "Yes, with an extension"
  some(:call_standby) => "Only with a standby"
  some(:drop_legs)    => "Only part of the day"
  none                => "No"
}

view Verdict() {
  <div class="verdict" role="status">
    <h2>"Can they still fly?"</h2>
    if desk.day is some(day) and desk.is_settled {
      kind = desk.recommended?.kind(day)
      <p class="answer" data-kind={styles.kind_name(kind)}>{verdict(kind)}</p>
      <p id="margin">{margin(day)}</p>
    } else {
      <p class="answer">"Too soon to say"</p>
      <p id="margin">"Answer the interview below to find out."</p>
    }
    if desk.day is some(day)
        and desk.warnings.first_where(it => it is :away_from_base(_, _)) is some(warning) {
      <p id="away">{advice.warning_text(day, warning)}</p>
    }
    if not desk.warnings.is_empty() {
      <p id="warned">
        <Icon name={icons.triangle_alert}/>
        "{desk.warnings.size.with_noun("warning", "warnings")}: see the recommendation"
      </p>
    }
  </div>
}

fn margin(day: Day) -> Text {
  spare = day.latest() - day.expected
  amount = length_text(spare.abs())
  is_exact = advice.doubt(day) is none
  match (spare.clamp(-1, 1), is_exact) {
    (-1, true) => "The flight is {amount} past the latest departure."
    (-1, false) => "The flight is up to {amount} past the latest departure."
    (0, true) => "There isn't a minute to spare."
    (0, false) => "There may not be a minute to spare."
    (_, true) => "There's {amount} to spare."
    (_, false) => "There's at least {amount} to spare."
  }
}
