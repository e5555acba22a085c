// Draws each person's day against their limit.
import ../desk
import ../rules/clock { digits, hour, length_text, time_text }
import ../rules/day { Day }
import ../rules/interview { person_at_best }
import ../rules/plan { Plan, Stint }
import ./words

// The stretch of time that the drawing covers, in whole hours.
data Axis { first: Int, last: Int }

fn Axis.covering(day: Day, plan: Plan, stints: [Stint]) -> Axis {
  var first = Int(desk.sheet.now), last = plan.departure + day.work(plan.legs)
  for stint in stints {
    first = min(first, stint.person.reported)
    last = max(last, limit_at_best(day, stint))
  }

  Axis { first: first.floor_div(hour) * hour, last: (last.floor_div(hour) + 1) * hour }
}

fn Axis.percent(self, time: Int) -> F64 {
  (100.0 * F64(time - @first) / F64(@last - @first)).clamp(0.0, 100.0)
}

// At most nine hours are labeled, so that the labels fit on a phone.
fn Axis.ticks(self) -> List<Int> {
  step = (@last - @first).ceil_div(8 * hour) * hour
  List.filled_by((@last - @first) / step + 1, index => @first + index * step)
}

pub view Timeline(day: Day) {
  var wants_plan = false
  live alternative = if desk.recommended is some(plan) and plan.kind(day) != :go_ahead {
    plan
  } else {
    none
  }

  live shows_plan = @wants_plan and @alternative is not none

  <section class="panel" aria-label="Duty timeline">
    <header>
      <h2>"Each person's day"</h2>
      if @alternative is not none {
        <div class="segmented">
          <button aria-pressed={not @shows_plan} on.click={@wants_plan = false}>
            "As rostered"
          </button>
          <button aria-pressed={@shows_plan} on.click={@wants_plan = true}>"As recommended"</button>
        </div>
      }
    </header>
    <Lanes
      day={day}
      plan={if @shows_plan and @alternative is some(plan) { plan } else { Plan.as_rostered(day) }}
    />
    <ul class="legend">
      <li><i class="allowed"></i>"Within the limit"</li>
      <li><i class="open"></i>"Depends on unasked questions"</li>
      <li><i class="worked"></i>"On duty so far"</li>
      <li><i class="leg"></i>"Legs to fly"</li>
      <li>
        <i class={if @shows_plan { "extension" } else { "over" }}></i>
        if @shows_plan { "Extension" } else { "Over the limit" }
      </li>
    </ul>
  </section>
}

view Lanes(day: Day, plan: Plan) {
  seats = List.filled_by(day.crew.size, seat => plan.stints(day, seat))
  axis = Axis.covering(day, plan, seats.flat_map(stints => stints))

  <div class="lanes">
    <div class="heading">
      <div class="ticks" aria-hidden="true">
        for tick in axis.ticks() {
          <span style.left="{axis.percent(tick)}%">{digits(tick)}</span>
        }
      </div>
      <small class="last">"Last departure"</small>
    </div>
    for seat, rostered in day.crew {
      for stint in seats[seat] key stint.person.id {
        <div class="lane">
          <div class="who">
            <strong>{stint.person.name}</strong>
            <small>
              if stint.person.id == rostered.id {
                {rostered.role.label}
              } else {
                "For {rostered.name}"
              }
            </small>
          </div>
          <Track day={day} plan={plan} stint={stint} axis={axis}/>
          <LastDeparture day={day} plan={plan} stint={stint}/>
          <small class="span">{span(day, stint)}</small>
          if seats[seat].size > 1 {
            <small class="span">
              "Flies {words.legs(stint.from, stint.to)}, and is off duty at {time_text(stint.ends)}"
            </small>
          }
        </div>
      }
    }
    <p class="schedule">{schedule(day, plan)}</p>
  </div>
}

fn limit_at_best(day: Day, stint: Stint) -> Int {
  person_at_best(stint.person).must_finish(day.rules, stint.legs())
}

fn span(day: Day, stint: Stint) -> Text {
  (limit, at_best) = (stint.must_finish(day.rules), limit_at_best(day, stint))
  doubt = if at_best > limit { ", or {time_text(at_best)} at best" } else { "" }
  "From {time_text(stint.person.reported)}, with a limit of {time_text(limit)}{doubt}"
}

fn schedule(day: Day, plan: Plan) -> Text {
  var legs = List<Text>()
  for index, leg in day.legs[..plan.legs] {
    leaves = day.takeoff(plan.departure, index)
    legs.push("{leg.from.name} → {leg.to.name} {digits(leaves)}–{digits(leaves + leg.flying)}")
  }

  "{legs.join(", then ")}. Duty ends at {time_text(plan.departure + day.work(plan.legs))}."
}

view Track(day: Day, plan: Plan, stint: Stint, axis: Axis) {
  (person, limit, finish) = (stint.person, stint.must_finish(day.rules), stint.ends)
  now = desk.sheet.now

  <div
    class="track"
    role="img"
    aria-label="On duty from {time_text(person.reported)} to {time_text(finish)}, with a limit of {time_text(limit)}"
  >
    <Stretch class="allowed" axis={axis} from={person.reported} to={limit}/>
    <Stretch class="open" axis={axis} from={limit} to={limit_at_best(day, stint)}/>
    <Stretch class="duty" axis={axis} from={person.reported} to={finish}/>
    <Stretch class="worked" axis={axis} from={person.reported} to={now}/>
    for index in stint.from..stint.to {
      leg = day.legs[index]
      leaves = day.takeoff(plan.departure, index)
      <Stretch class="leg" axis={axis} from={leaves} to={leaves + leg.flying} label={leg.to.name}/>
    }
    <Stretch
      class={if stint.extension > 0 { "extension" } else { "over" }}
      axis={axis}
      from={limit}
      to={finish}
    />
    <span class="limit" style.left="{axis.percent(limit)}%"></span>
  </div>
}

view Stretch(class: HtmlName, axis: Axis, from: Int, to: Int, label: Str = "") {
  if from < to {
    <span
      class={class}
      title="{digits(from)}–{digits(to)}"
      style.left="{axis.percent(from)}%"
      style.width="{axis.percent(to) - axis.percent(from)}%"
    >
      {label}
    </span>
  }
}

// It's the last departure of the first leg that this person flies.
view LastDeparture(day: Day, plan: Plan, stint: Stint) {
  spare = stint.must_finish(day.rules) - stint.ends
  latest = day.takeoff(plan.departure, stint.from) + spare
  is_open = limit_at_best(day, stint) > stint.must_finish(day.rules)

  <div class="last">
    <strong>
      {time_text(latest)} if is_open { <small>" at worst"</small> }
    </strong>
    if stint.extension > 0 {
      <small class="warning">"Extended {length_text(stint.extension)}"</small>
    } else if spare < 0 {
      <small class="danger">"{length_text(-spare)} over"</small>
    } else {
      <small class="success">"{length_text(spare)} spare"</small>
    }
  </div>
}
