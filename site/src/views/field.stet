// A field for a number that's saved as soon as it's entered.
import page
import widgets/toasts
import ../rules/clock
import ./format { Format }

// What has to wait while a field holds text that it refused.
pub type Blocked = leaving_the_tab | copying_the_note

data Refusal { field: Text, typed: Text, blocks: Blocked }

var refusals: List<Refusal> = []

pub fn is_blocked(step: Blocked) -> Bool { @refusals.any(it => it.blocks == step) }

// Brings a field that's in the way of `step` into view, with its complaint.
pub action show_refusal(step: Blocked) {
  restart if running

  // An arrow key in the row of tabs moves the focus too, so that has to come first.
  await next_draw()
  refusal = @refusals.first_where(it => it.blocks == step) else return
  Window.focus("field-{refusal.field}")
  Window.scroll_into_view("complaint-{refusal.field}")
}

// Text that can't be read stays in the field, with a note that the saved value still stands.
// A time that moves by itself gives the minutes that it has `elapsed`, which disturb no editing.
pub view Field(
  label: Str,
  saved: Int,
  format: Format,
  elapsed: Int? = none,
  blocks: Blocked = :leaving_the_tab,
  on.change: Int,
) {
  var id = page.uuid()
  var draft: Text? = none
  var is_typed = false
  live refused = @refusals.first_where(it => it.field == @id)?.typed
  live as_set = if elapsed is some(minutes) {
    Int(clock.time_of_day(saved - minutes))
  } else {
    saved
  }

  live shown = @draft else @refused else format.show(saved)

  // Refused text is lost if the field goes or its value is set from elsewhere, so that's announced.
  task start_over {
    restart on @as_set

    drop_draft()
    on_exit(() => {
      if @refused is some(typed) {
        toasts.show(
          "{label}: “{typed}” couldn't be read, and wasn't used.",
          kind: :warning,
          duration: 10s,
        )
      }

      drop_refusal()
    })

    await sleep(forever)
  }

  fn drop_refusal() { @refusals.retain(it => it.field != @id) }

  fn drop_draft() {
    @draft = none
    @is_typed = false
  }

  // A browser reports no change if the same text is typed again, but a time is then read afresh.
  fn finish() {
    if @is_typed { enter(copy @shown) } else { drop_draft() }
  }

  fn enter(typed: Str) {
    drop_draft()
    drop_refusal()
    if format.read(typed) is some(accepted) {
      on.change(accepted)
    } else {
      @refusals.push(Refusal { field: @id, typed, blocks })
    }
  }

  <span class="field">
    <input
      id="field-{@id}"
      class.short={format is :time | :count}
      aria-label={label}
      aria-invalid={@refused is not none}
      autocomplete="off"
      value={@shown}
      on.focus={@draft = copy @shown}
      on.input={
        @draft = copy value
        @is_typed = true
        if format.read(value) is not none { drop_refusal() }
      }
      on.change={enter(value)}
      on.keydown.enter={finish()}
      on.keydown.escape={
        drop_refusal()
        drop_draft()
      }
      on.blur={finish()}
    />
    if @refused is some(typed) {
      <small id="complaint-{@id}" class="danger" role="alert">
        "{format.help(typed)} It's still {format.show(saved)}."
      </small>
    }
  </span>
}
