// A field for a number that's saved as soon as it's entered.
import page
import widgets/toasts
import ./draft { Draft }
import ./format { Format }

// What has to wait while a field holds text that it refused.
pub type Blocked = leaving_the_tab | copying_the_note

data Blocker { field: Text, blocks: Blocked }

// The fields that hold refused text, with the one that has waited longest first.
var blockers: List<Blocker> = []

pub fn is_blocked(step: Blocked) -> Bool { @blockers.any(it => it.blocks == step) }

// Brings a field that's in the way of `step` into view, with its complaint.
pub action show_refusal(step: Blocked) {
  restart if running

  // An arrow key in the row of tabs moves the focus too, so that has to come first.
  await next_draw()
  blocker = @blockers.first_where(it => it.blocks == step) else return
  Window.focus("field-{blocker.field}")
  Window.scroll_into_view("complaint-{blocker.field}")
}

// For a number that changes only when it's set.
pub view Field(
  label: Str,
  saved: Int,
  format: Format,
  blocks: Blocked = :leaving_the_tab,
  on.change: Int,
) {
  <Editor
    label={label}
    saved={saved}
    setting={saved}
    format={format}
    blocks={blocks}
    on.change={on.change(value)}
  />
}

// For a time that moves by itself. Its `setting` stays the same as the minutes pass.
pub view ClockField(label: Str, now: Int, setting: Int, on.change: Int) {
  <Editor
    label={label}
    saved={now}
    setting={setting}
    format={:time}
    blocks={:leaving_the_tab}
    on.change={on.change(value)}
  />
}

// Text that can't be read stays in the field, with a note that the saved value still stands. The
// field starts over when its `setting` changes, since its value has then been set from elsewhere.
view Editor(label: Str, saved: Int, setting: Int, format: Format, blocks: Blocked, on.change: Int) {
  var id = page.uuid()

  // There's a draft only while the field is in use or holds refused text.
  var draft: Draft? = none
  live refused = @draft?.refused

  task start_over {
    restart on setting

    announce_loss()
    @draft = none
  }

  // If this ends while the text is still refused, the field has gone.
  task block_while_refused {
    run while @refused is not none

    @blockers.push(Blocker { field: @id, blocks })
    on_exit(() => {
      @blockers.retain(it => it.field != @id)
      announce_loss()
    })

    await until @refused is none
  }

  fn announce_loss() {
    lost = @refused else return
    toasts.show(
      "{label}: “{lost}” couldn't be read, and wasn't used.",
      kind: :warning,
      duration: 10s,
    )
  }

  fn begin() {
    if @draft is none { @draft = Draft(format, saved) }
  }

  // Readable text ends a refusal at once, without waiting to be entered.
  fn type(text: Str) {
    if format.read(text) is not none { @draft = none }
    begin()
    if edit @draft is some(draft) { draft.type(text) }
  }

  fn finish() {
    if @draft?.entered() is some(number) {
      @draft = none
      on.change(number)
    } else if edit @draft is some(draft) and draft.is_typed {
      draft.refuse()
      @blockers.sort_by(it => it.field == @id)  // If it had refused before, its wait starts again.
    } else if @refused is none {
      @draft = none
    }
  }

  <span class="field">
    <input
      id="field-{@id}"
      class.short={format is :time | :count}
      aria-label={label}
      aria-invalid={@refused is not none}
      autocomplete="off"
      value={@draft?.text else format.show(saved)}
      on.focus={begin()}
      on.input={type(value)}
      on.change={
        type(value)
        finish()
      }
      on.keydown.enter={finish()}
      on.keydown.escape={@draft = none}
      on.blur={finish()}
    />
    if @draft?.complaint() is some(complaint) {
      <small id="complaint-{@id}" class="danger" role="alert">
        "{complaint} It's still {format.show(saved)}."
      </small>
    }
  </span>
}
