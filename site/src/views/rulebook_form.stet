// The rulebook, written out in sentences whose numbers can be changed.
import ../desk
import ../rules/clock { full_day, hour }
import ../rules/rulebook { Band, Rulebook }
import ./field { Field }
import ./format { in_hours, in_minutes }

pub view RulebookForm() {
  <div class="row">
    <p class="muted">"These rules are invented. Change any number, and the board follows."</p>
    <button
      class="end"
      disabled={desk.rules == Rulebook {}}
      on.click={desk.change(it => it.rules = Rulebook {})}
    >
      "Restore the original rules"
    </button>
  </div>
  <div class="pair"><DutyLimit rules={desk.rules}/><Cuts rules={desk.rules}/></div>
  <div class="pair"><Remedies rules={desk.rules}/><Disruption rules={desk.rules}/></div>
}

view DutyLimit(rules: Rulebook) {
  <section class="panel">
    <h2>"The duty limit"</h2>
    <BandRule
      name="day"
      band={rules.day}
      on.start={desk.change(it => it.rules.day.starts = value)}
      on.limit={desk.change(it => it.rules.day.limit = value)}
    />
    <BandRule
      name="evening"
      band={rules.evening}
      on.start={desk.change(it => it.rules.evening.starts = value)}
      on.limit={desk.change(it => it.rules.evening.limit = value)}
    />
    <BandRule
      name="night"
      band={rules.night}
      on.start={desk.change(it => it.rules.night.starts = value)}
      on.limit={desk.change(it => it.rules.night.limit = value)}
    />
    <p class="rule">
      "Duty runs from reporting until "
      <Field
        label="Duty after landing"
        saved={rules.wrap_up}
        format={in_minutes}
        on.change={desk.change(it => it.rules.wrap_up = value)}
      />
      " after the last landing."
    </p>
  </section>
}

view BandRule(name: Str, band: Band, on.start: Int, on.limit: Int) {
  <p class="rule">
    "Reporting in the {name}, from "
    <Field
      label="Start of the {name}"
      saved={band.starts}
      format={:time}
      on.change={on.start(value)}
    />
    ", allows "
    <Field
      label="Limit for the {name}"
      saved={band.limit}
      format={:length(:hours, hour, full_day)}
      on.change={on.limit(value)}
    />
  </p>
}

view Cuts(rules: Rulebook) {
  <section class="panel">
    <h2>"What shortens it"</h2>
    <p class="rule">
      "Each leg of the day after the first "
      <Field
        label="Legs with no cut"
        saved={rules.free_legs}
        format={:count}
        on.change={desk.change(it => it.rules.free_legs = value)}
      />
      " takes off "
      <Field
        label="Cut for each extra leg"
        saved={rules.leg_cut}
        format={in_minutes}
        on.change={desk.change(it => it.rules.leg_cut = value)}
      />
    </p>
    <p class="rule">
      "Rest short of "
      <Field
        label="Full rest"
        saved={rules.full_rest}
        format={in_hours}
        on.change={desk.change(it => it.rules.full_rest = value)}
      />
      " comes off, up to "
      <Field
        label="Largest cut for short rest"
        saved={rules.max_rest_cut}
        format={in_hours}
        on.change={desk.change(it => it.rules.max_rest_cut = value)}
      />
    </p>
    <p class="rule">
      "Duty over "
      <Field
        label="Heavy week"
        saved={rules.heavy_week}
        format={in_hours}
        on.change={desk.change(it => it.rules.heavy_week = value)}
      />
      " in the last 7 days comes off, up to "
      <Field
        label="Largest cut for a heavy week"
        saved={rules.max_week_cut}
        format={in_hours}
        on.change={desk.change(it => it.rules.max_week_cut = value)}
      />
    </p>
    <p class="muted">
      "Unknown rest counts as none, and an unknown week as worked from end to end."
    </p>
  </section>
}

view Remedies(rules: Rulebook) {
  <section class="panel">
    <h2>"Extensions and standbys"</h2>
    <p class="rule">
      "After a full rest, duty may be extended by up to "
      <Field
        label="Longest extension"
        saved={rules.max_extension}
        format={in_minutes}
        on.change={desk.change(it => it.rules.max_extension = value)}
      />
    </p>
    <p class="rule">
      "Each person's allowance of extensions in 28 days is "
      <Field
        label="Allowance of extensions"
        saved={rules.allowance}
        format={:count}
        on.change={desk.change(it => it.rules.allowance = value)}
      />
    </p>
    <p class="rule">
      "A standby can depart "
      <Field
        label="Briefing for a standby"
        saved={rules.briefing}
        format={in_minutes}
        on.change={desk.change(it => it.rules.briefing = value)}
      />
      " after reporting."
    </p>
    <p class="rule">
      "A flight may be held for one for up to "
      <Field
        label="Longest hold"
        saved={rules.max_hold}
        format={in_minutes}
        on.change={desk.change(it => it.rules.max_hold = value)}
      />
    </p>
    <p class="muted">
      "A standby takes over a seat of their own role before a leg that leaves their airport, reports just in time for it, and flies the rest. They have a duty limit like anyone's, and are never extended. A flight is held only before its first leg."
    </p>
  </section>
}

view Disruption(rules: Rulebook) {
  <section class="panel">
    <h2>"What counts as least disruptive"</h2>
    <p class="rule">
      "The last resort is "
      <select
        aria-label="Last resort"
        value={rules.last_resort}
        on.change={desk.change(it => it.rules.last_resort = value)}
      >
        <option value="drop_leg">"dropping a leg"</option>
        <option value="call_standby">"calling a standby"</option>
      </select>
    </p>
    <p class="rule">
      "A plan that drops legs and ends away from the base counts as dropping "
      <Field
        label="Extra legs for ending away from the base"
        saved={rules.away_penalty}
        format={:count}
        on.change={desk.change(it => it.rules.away_penalty = value)}
      />
      " more, and loses a tie on that count."
    </p>
    <p>"So of all the legal plans, the one that's recommended:"</p>
    <ol>
      if rules.last_resort == :drop_leg {
        <li>"drops the fewest legs,"</li>
        <li>"then calls the fewest standbys,"</li>
      } else {
        <li>"calls the fewest standbys,"</li>
        <li>"then drops the fewest legs,"</li>
      }
      <li>"then leaves soonest,"</li>
      <li>"and then extends duty by the fewest minutes."</li>
    </ol>
    <p class="muted">
      "Legs are dropped from the end of the day. Of the standbys, whoever can take over soonest is called."
    </p>
  </section>
}
