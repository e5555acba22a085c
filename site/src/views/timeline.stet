// Draws each person's day against their limit.
import ../desk
import ../rules/clock { digits, hour, length_text, time_text }
import ../rules/day { Day }
import ../rules/duty { Person }
import ../rules/interview { person_at_best }
import ../rules/plan { Cover, Plan }

// The stretch of time that the drawing covers, in whole hours.
data Axis { first: Int, last: Int }

fn Axis.covering(day: Day, plan: Plan, people: [Person]) -> Axis {
  var first = Int(desk.sheet.now), last = plan.departure + day.work(plan.legs)
  for person in people {
    first = min(first, person.reported)
    last = max(last, person_at_best(person).must_finish(day.rules, plan.legs))
  }

  Axis { first: first.floor_div(hour) * hour, last: (last.floor_div(hour) + 1) * hour }
}

fn Axis.percent(self, time: Int) -> F64 {
  (100.0 * F64(time - @first) / F64(@last - @first)).clamp(0.0, 100.0)
}

// At most nine hours are labeled, so that the labels fit on a phone.
fn Axis.ticks(self) -> List<Int> {
  step = (@last - @first).ceil_div(8 * hour) * hour
  List.filled_by((@last - @first) / step + 1, index => @first + index * step)
}

pub view Timeline(day: Day) {
  var wants_plan = false
  live alternative = if desk.recommended is some(plan) and plan.kind(day) != :go_ahead {
    plan
  } else {
    none
  }

  live shows_plan = @wants_plan and @alternative is not none

  <section class="panel" aria-label="Duty timeline">
    <header>
      <h2>"Each person's day"</h2>
      if @alternative is not none {
        <div class="segmented">
          <button aria-pressed={not @shows_plan} on.click={@wants_plan = false}>
            "As rostered"
          </button>
          <button aria-pressed={@shows_plan} on.click={@wants_plan = true}>"As recommended"</button>
        </div>
      }
    </header>
    <Lanes
      day={day}
      plan={if @shows_plan and @alternative is some(plan) { plan } else { Plan.as_rostered(day) }}
    />
    <ul class="legend">
      <li><i class="allowed"></i>"Within the limit"</li>
      <li><i class="open"></i>"Depends on unasked questions"</li>
      <li><i class="worked"></i>"On duty so far"</li>
      <li><i class="leg"></i>"Legs to fly"</li>
      <li>
        <i class={if @shows_plan { "extension" } else { "over" }}></i>
        if @shows_plan { "Extension" } else { "Over the limit" }
      </li>
    </ul>
  </section>
}

view Lanes(day: Day, plan: Plan) {
  people = List.filled_by(day.crew.size, seat => plan.person_in(day, seat))
  axis = Axis.covering(day, plan, people)

  <div class="lanes">
    <div class="heading">
      <div class="ticks" aria-hidden="true">
        for tick in axis.ticks() {
          <span style.left="{axis.percent(tick)}%">{digits(tick)}</span>
        }
      </div>
      <small class="last">"Last departure"</small>
    </div>
    for seat, person in people {
      <div class="lane">
        <div class="who">
          <strong>{person.name}</strong>
          <small>
            if plan.covers[seat] is :replaced(_) {
              "For {day.crew[seat].name}"
            } else {
              {person.role.label}
            }
          </small>
        </div>
        <Track day={day} plan={plan} person={person} cover={plan.covers[seat]} axis={axis}/>
        <LastDeparture day={day} plan={plan} person={person} cover={plan.covers[seat]}/>
        <small class="span">{span(day, plan, person)}</small>
      </div>
    }
    <p class="schedule">{schedule(day, plan)}</p>
  </div>
}

fn span(day: Day, plan: Plan, person: Person) -> Text {
  limit = person.must_finish(day.rules, plan.legs)
  at_best = person_at_best(person).must_finish(day.rules, plan.legs)
  doubt = if at_best > limit { ", or {time_text(at_best)} at best" } else { "" }
  "From {time_text(person.reported)}, with a limit of {time_text(limit)}{doubt}"
}

fn schedule(day: Day, plan: Plan) -> Text {
  var legs = List<Text>()
  for index, leg in day.legs[..plan.legs] {
    leaves = takeoff(day, plan, index)
    legs.push("{leg.from.name} → {leg.to.name} {digits(leaves)}–{digits(leaves + leg.flying)}")
  }

  "{legs.join(", then ")}. Duty ends at {time_text(plan.departure + day.work(plan.legs))}."
}

fn takeoff(day: Day, plan: Plan, leg: Size) -> Int {
  plan.departure + day.legs[..leg].sum(before => before.flying + day.turnaround)
}

view Track(day: Day, plan: Plan, person: Person, cover: Cover, axis: Axis) {
  limit = person.must_finish(day.rules, plan.legs)
  finish = plan.departure + day.work(plan.legs)
  now = desk.sheet.now

  <div
    class="track"
    role="img"
    aria-label="On duty from {time_text(person.reported)} to {time_text(finish)}, with a limit of {time_text(limit)}"
  >
    <Stretch class="allowed" axis={axis} from={person.reported} to={limit}/>
    <Stretch
      class="open"
      axis={axis}
      from={limit}
      to={person_at_best(person).must_finish(day.rules, plan.legs)}
    />
    <Stretch class="duty" axis={axis} from={person.reported} to={finish}/>
    <Stretch class="worked" axis={axis} from={person.reported} to={now}/>
    for index, leg in day.legs[..plan.legs] key index {
      leaves = takeoff(day, plan, index)
      <Stretch class="leg" axis={axis} from={leaves} to={leaves + leg.flying} label={leg.to.name}/>
    }
    <Stretch
      class={if cover is :extended(_) { "extension" } else { "over" }}
      axis={axis}
      from={limit}
      to={finish}
    />
    <span class="limit" style.left="{axis.percent(limit)}%"></span>
  </div>
}

view Stretch(class: HtmlName, axis: Axis, from: Int, to: Int, label: Str = "") {
  if from < to {
    <span
      class={class}
      title="{digits(from)}–{digits(to)}"
      style.left="{axis.percent(from)}%"
      style.width="{axis.percent(to) - axis.percent(from)}%"
    >
      {label}
    </span>
  }
}

view LastDeparture(day: Day, plan: Plan, person: Person, cover: Cover) {
  latest = day.latest_for(person, plan.legs)
  spare = latest - plan.departure
  is_open = day.latest_for(person_at_best(person), plan.legs) > latest

  <div class="last">
    <strong>
      {time_text(latest)} if is_open { <small>" at worst"</small> }
    </strong>
    if cover is :extended(minutes) {
      <small class="warning">"Extended {length_text(minutes)}"</small>
    } else if spare < 0 {
      <small class="danger">"{length_text(-spare)} over"</small>
    } else {
      <small class="success">"{length_text(spare)} spare"</small>
    }
  </div>
}
