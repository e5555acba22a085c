// The forms that put one question to one person.
import ../desk
import ../rules/clock { length_text }
import ../rules/history { Answer, Topic }
import ../rules/rulebook { Rulebook }
import ../rules/sheet { Correction, Entry, Report, max_report_ahead }
import ./format { Format, in_hours }
import ./words

// The text in one of a report's fields, which follows the flight until it's changed.
data Draft { format: Format, filled_with: Int?, text: Text, is_typed: Bool = false }

fn Draft.new(format: Format, saved: Int?) -> Draft {
  Draft { format, filled_with: saved, text: saved.map(it => format.show(it)) else "" }
}

fn Draft.number(self) -> Int? { @format.read(@text) }

fn Draft.is_changed(self) -> Bool {
  @is_typed and (@number() is none or @number() != @filled_with)
}

fn Draft.follow(edit self, saved: Int?) {
  if saved != @filled_with and not @is_changed() { self = Draft(@format, saved) }
}

// Asks when someone reported, and how many legs they've flown. What's typed over an earlier answer
// goes to `on.correct`.
pub view ReportQuestion(entry: Entry, id: HtmlName, on.answer: Report, on.correct: Correction) {
  live saved_time = entry.report().map(it => Int(it.time))
  live saved_legs = entry.report().map(it => Int(it.legs_flown))
  var time = Draft(:time, @saved_time)
  var legs = Draft(:count, @saved_legs)
  var problem: Text? = none

  task follow_flight {
    restart on @saved_time, @saved_legs

    @time.follow(@saved_time)
    @legs.follow(@saved_legs)
  }

  fn submit() {
    reported = @time.number() else {
      @problem = Format.time.help(@time.text)
      return
    }

    legs_flown = @legs.number() else {
      @problem = "Say how many legs have been flown, which may be 0."
      return
    }

    if entry.report() is none {
      on.answer(desk.sheet.read_report(reported, legs_flown))
      return
    }

    // Typing the same time again is how it's read afresh.
    is_retyped = @time.is_typed and reported == @saved_time
    on.correct(
      desk.sheet.read_correction(
        if @time.is_changed() or is_retyped { reported } else { none },
        if @legs.is_changed() { legs_flown } else { none },
      )
    )
  }

  <form class="question" on.submit={submit()}>
    <h3 id={id} tabindex="-1">"When did {desk.sheet.title(entry)} report for duty?"</h3>
    <p class="muted">
      "It's now {clock.digits(desk.sheet.now)}. With no legs flown, a time up to and including {length_text(max_report_ahead)} from now is still to come. Any other is in the past 24 hours."
    </p>
    <div class="answers">
      <label>
        "Reported at"
        <input
          placeholder="06:45"
          autocomplete="off"
          value={edit @time.text}
          on.input={@time.is_typed = true}
        />
      </label>
      <label>
        "Legs flown since"
        <input
          inputmode="numeric"
          autocomplete="off"
          value={edit @legs.text}
          on.input={@legs.is_typed = true}
        />
      </label>
      <button class="primary">"Answer"</button>
    </div>
    if @problem is some(message) { <p class="danger" role="alert">{message}</p> }
    if desk.sheet.people.last_where(it => it.id < entry.id and it.report() is not none)
          is some(other)
        and other.report() is some(same) {
      <div class="answers">
        <button type="button" class="quick" on.click={on.answer(same)}>
          "Same as {desk.sheet.title(other)}: {clock.digits(same.time)}, {same.legs_flown.with_noun("leg", "legs")}"
        </button>
      </div>
    }
  </form>
}

// Asks about rest, the week's duty or extensions. `on.start` runs when someone goes to answer.
pub view HistoryQuestion(entry: Entry, topic: Topic, id: HtmlName, on.start, on.answer: Answer) {
  live format = if topic == :extensions { Format.count } else { in_hours }
  var typed = ""
  var is_wrong = false

  fn submit() {
    if @format.read(@typed) is some(amount) { on.answer(:known(amount)) } else { @is_wrong = true }
  }

  choices =
    usual_answers(topic, desk.rules) + [no_answer(topic, entry.history.answer(topic), desk.rules)]

  <form class="question" on.submit={submit()}>
    <h3 id={id} tabindex="-1">{wording(topic, desk.sheet.title(entry))}</h3>
    <p class="muted">{rule(topic, desk.rules)}</p>
    <div class="answers" on.focusin={on.start()}>
      for (label, answer) in choices key label {
        <button type="button" class="quick" on.click={on.answer(answer)}>{label}</button>
      }
    </div>
    <div class="answers" on.focusin={on.start()}>
      <label>
        "Or exactly"
        <input placeholder={example(topic)} autocomplete="off" value={edit @typed}/>
      </label>
      <button>"Answer"</button>
    </div>
    if @is_wrong { <p class="danger" role="alert">{@format.help(@typed)}</p> }
  </form>
}

fn wording(topic: Topic, name: Str) -> Text {
  match topic {
    :rest => "How long did {name} rest before this duty?"
    :week => "How long was {name} on duty in the 7 days before this one?"
    :extensions => "How many extensions has {name} had in the last 28 days?"
  }
}

fn rule(topic: Topic, rules: Rulebook) -> Text {
  match topic {
    :rest => "Under {length_text(rules.full_rest)} takes up to {length_text(rules.max_rest_cut)} off their limit, and rules out an extension. Unknown rest counts as none."
    :week => "Over {length_text(rules.heavy_week)} takes up to {length_text(rules.max_week_cut)} off their limit. An unknown week counts as the heaviest."
    :extensions => "The allowance is {rules.allowance}. If nobody knows, it counts as used up."
  }
}

table example(topic: Topic) -> Str {
  :rest       => "10:30"
  :week       => "48:15"
  :extensions => "3"
}

// There's no "2 or more" for extensions, since a larger allowance would misread it.
fn usual_answers(topic: Topic, rules: Rulebook) -> List<(Text, Answer)> {
  match topic {
    :rest => [(words.round_answer(topic, rules.full_rest), :or_better(rules.full_rest))]
    :week => [(words.round_answer(topic, rules.heavy_week), :or_better(rules.heavy_week))]
    :extensions => [("None", :known(0)), ("One", :known(1)), ("Two", :known(2))]
  }
}

// If the rulebook has moved past a round answer and nobody can say more, what was said still
// counts.
fn no_answer(topic: Topic, given: Answer, rules: Rulebook) -> (Text, Answer) {
  counted = match (topic, given) {
    (:rest, :or_better(least)) if least < rules.full_rest => least
    (:week, :or_better(most)) if most > rules.heavy_week => most
    else => return ("Don't know", :unknown)
  }

  ("Don't know, so count it as {length_text(counted)}", :known(counted))
}
