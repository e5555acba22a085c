// The least disruptive way to finish the day, and what became of the other ways.
import icons { Icon }
import widgets/toasts
import ../desk
import ../rules/day { Day }
import ../rules/plan { Kind, Plan }
import ../rules/search
import ./advice
import ./field
import ./styles

pub view Recommendation() {
  <section class="panel" aria-label="Recommendation">
    <header>
      <h2>"Recommendation"</h2>
      if desk.day is not none and not desk.is_settled {
        <span class="badge warning">"Assumes the worst of open questions"</span>
      } else if desk.day is some(day) {
        <CopyNote day={day}/>
      }
    </header>
    if desk.day is some(day) {
      <Chosen day={day} plan={desk.recommended}/>
      if not desk.warnings.is_empty() { <Warnings day={day}/> }
      <Others day={day} chosen={desk.recommended?.kind(day)}/>
    } else {
      <p class="muted">
        "There's nothing to recommend until everyone on the crew has a report time."
      </p>
    }
  </section>
}

view CopyNote(day: Day) {
  is_blocked = field.is_blocked(:copying_the_note)

  <div class="copy">
    <button
      class="ghost small"
      disabled={is_blocked}
      aria-describedby="cannot-copy"
      on.click={copy_note(day)}
    >
      <Icon name={icons.clipboard_copy}/>"Copy as a note"
    </button>
    if is_blocked {
      <small id="cannot-copy" class="danger">"No note until the delay can be read."</small>
    }
  </div>
}

action copy_note(day: Day) {
  skip if running

  if await Clipboard.write(advice.note(desk.sheet, day, desk.recommended)) {
    toasts.show("The note is on the clipboard.", kind: :success)
  } else {
    toasts.show("This browser wouldn't copy the note.", kind: :error)
  }
}

view Chosen(day: Day, plan: Plan?) {
  kind = plan?.kind(day)

  <div class="chosen" class.provisional={not desk.is_settled} data-kind={styles.kind_name(kind)}>
    <h3><KindIcon kind={kind}/>{advice.headline(day, plan)}</h3>
    <ul>
      for place, step in advice.steps(day, plan) key place { <li>{step}</li> }
    </ul>
  </div>
}

view Warnings(day: Day) {
  <ul class="warnings" aria-label="Warnings">
    for place, warning in desk.warnings key place {
      <li class="alert warning">
        <Icon name={icons.triangle_alert}/>{advice.warning_text(day, warning)}
      </li>
    }
  </ul>
}

view Others(day: Day, chosen: Kind?) {
  <dl class="others">
    for kind in Kind.all if kind != chosen {
      best = if chosen == :go_ahead { none } else { search.best_of_kind(day, kind) }
      <div data-kind={styles.kind_name(kind)} class.possible={best is not none}>
        <dt><KindIcon kind={kind}/>{advice.title(kind)}</dt>
        <dd>
          if chosen == :go_ahead { "Not needed." } else { {advice.other_way(day, kind, best)} }
        </dd>
      </div>
    }
  </dl>
}

view KindIcon(kind: Kind?) {
  match kind {
    some(:go_ahead) => <Icon name={icons.plane_takeoff}/>
    some(:extend) => <Icon name={icons.clock_plus}/>
    some(:call_standby) => <Icon name={icons.phone_call}/>
    some(:drop_legs) => <Icon name={icons.scissors}/>
    none => <Icon name={icons.ban}/>
  }
}
