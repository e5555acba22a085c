// The forms that put one question to one person.
import ../desk
import ../rules/clock { length_text }
import ../rules/history { Answer, Topic }
import ../rules/rulebook { Rulebook }
import ../rules/sheet { Correction, Entry, Report, max_report_ahead }
import ./draft { Draft }
import ./format { Format, in_hours }
import ./report_draft { ReportDraft }
import ./words

// Asks when someone reported, and how many legs they've flown. What's typed over an earlier answer
// goes to `on.correct`.
pub view ReportQuestion(entry: Entry, id: HtmlName, on.answer: Report, on.correct: Correction) {
  var draft = ReportDraft(entry.report())
  var problem: Text? = none

  task follow_flight {
    restart on entry.report()?.time, entry.report()?.legs_flown

    @draft.follow(entry.report())
  }

  fn submit() {
    match @draft.submission(desk.sheet, entry.report()) {
      :problem(message) => @problem = message
      :first_report(report) => on.answer(report)
      :correction(correction) => on.correct(correction)
    }
  }

  <form class="question" on.submit={submit()}>
    <h3 id={id} tabindex="-1">"When did {desk.sheet.title(entry)} report for duty?"</h3>
    <p class="muted">
      "It's now {clock.digits(desk.sheet.now)}. With no legs flown, a time up to and including {length_text(max_report_ahead)} from now is still to come. Any other is in the past 24 hours."
    </p>
    <div class="answers">
      <label>
        "Reported at"
        <DraftInput placeholder="06:45" draft={edit @draft.time}/>
      </label>
      <label>
        "Legs flown since"
        <DraftInput inputmode="numeric" draft={edit @draft.legs}/>
      </label>
      <button class="primary">"Answer"</button>
    </div>
    if @problem is some(message) { <p class="danger" role="alert">{message}</p> }
    if desk.sheet.people.last_where(it => it.id < entry.id and it.report() is not none)
          is some(other)
        and other.report() is some(same) {
      <div class="answers">
        <button type="button" class="quick" on.click={on.answer(same)}>
          "Same as {desk.sheet.title(other)}: {clock.digits(same.time)}, {same.legs_flown.with_noun("leg", "legs")}"
        </button>
      </div>
    }
  </form>
}

// Asks about rest, the week's duty or extensions. `on.start` runs when someone goes to answer.
pub view HistoryQuestion(entry: Entry, topic: Topic, id: HtmlName, on.start, on.answer: Answer) {
  var draft = Draft(if topic == :extensions { Format.count } else { in_hours }, none)

  fn submit() {
    if @draft.entered() is some(amount) { on.answer(:known(amount)) } else { @draft.refuse() }
  }

  choices =
    usual_answers(topic, desk.rules) + [no_answer(topic, entry.history.answer(topic), desk.rules)]

  <form class="question" on.submit={submit()}>
    <h3 id={id} tabindex="-1">{wording(topic, desk.sheet.title(entry))}</h3>
    <p class="muted">{rule(topic, desk.rules)}</p>
    <div class="answers" on.focusin={on.start()}>
      for (label, answer) in choices key label {
        <button type="button" class="quick" on.click={on.answer(answer)}>{label}</button>
      }
    </div>
    <div class="answers" on.focusin={on.start()}>
      <label>
        "Or exactly"
        <DraftInput placeholder={example(topic)} draft={edit @draft}/>
      </label>
      <button>"Answer"</button>
    </div>
    if @draft.complaint() is some(message) { <p class="danger" role="alert">{message}</p> }
  </form>
}

view DraftInput(edit draft: Draft, ...input) {
  <input autocomplete="off" value={@draft.text} on.input={@draft.type(value)} .../>
}

fn wording(topic: Topic, name: Str) -> Text {
  match topic {
    :rest => "How long did {name} rest before this duty?"
    :week => "How long was {name} on duty in the 7 days before this one?"
    :extensions => "How many extensions has {name} had in the last 28 days?"
  }
}

fn rule(topic: Topic, rules: Rulebook) -> Text {
  match topic {
    :rest => "Under {length_text(rules.full_rest)} takes up to {length_text(rules.max_rest_cut)} off their limit, and rules out an extension. Unknown rest counts as none."
    :week => "Over {length_text(rules.heavy_week)} takes up to {length_text(rules.max_week_cut)} off their limit. An unknown week counts as the heaviest."
    :extensions => "The allowance is {rules.allowance}. If nobody knows, it counts as used up."
  }
}

table example(topic: Topic) -> Str {
  :rest       => "10:30"
  :week       => "48:15"
  :extensions => "3"
}

// There's no "2 or more" for extensions, since a larger allowance would misread it.
fn usual_answers(topic: Topic, rules: Rulebook) -> List<(Text, Answer)> {
  match topic {
    :rest => [(words.round_answer(topic, rules.full_rest), :or_better(rules.full_rest))]
    :week => [(words.round_answer(topic, rules.heavy_week), :or_better(rules.heavy_week))]
    :extensions => [("None", :known(0)), ("One", :known(1)), ("Two", :known(2))]
  }
}

// If the rulebook has moved past a round answer and nobody can say more, what was said still
// counts.
fn no_answer(topic: Topic, given: Answer, rules: Rulebook) -> (Text, Answer) {
  counted = match (topic, given) {
    (:rest, :or_better(least)) if least < rules.full_rest => least
    (:week, :or_better(most)) if most > rules.heavy_week => most
    else => return ("Don't know", :unknown)
  }

  ("Don't know, so count it as {length_text(counted)}", :known(counted))
}
