// A field for a number that's saved as soon as it's entered.
import ../rules/clock
import ./format { Format }

// Text that can't be read stays in the field, with a note that the saved value still stands.
// A time that moves by itself gives the minutes that it has `elapsed`, which disturb no editing.
pub view Field(label: Str, saved: Int, format: Format, elapsed: Int? = none, on.change: Int) {
  var refused: Text? = none
  var draft: Text? = none
  var is_typed = false
  live as_set = if elapsed is some(minutes) {
    Int(clock.time_of_day(saved - minutes))
  } else {
    saved
  }

  live shown = @draft else @refused else format.show(saved)

  task start_over {
    restart on @as_set

    @refused = none
    drop_draft()
  }

  fn drop_draft() {
    @draft = none
    @is_typed = false
  }

  // A browser reports no change if the same text is typed again, but a time is then read afresh.
  fn finish() {
    if @is_typed { enter(copy @shown) } else { drop_draft() }
  }

  fn enter(typed: Str) {
    drop_draft()
    number = format.read(typed)
    @refused = if number is none { typed } else { none }
    if number is some(accepted) { on.change(accepted) }
  }

  <span class="field">
    <input
      class.short={format is :time | :count}
      aria-label={label}
      aria-invalid={@refused is not none}
      autocomplete="off"
      value={@shown}
      on.focus={@draft = copy @shown}
      on.input={
        @draft = copy value
        @is_typed = true
      }
      on.change={enter(value)}
      on.keydown.enter={finish()}
      on.blur={finish()}
    />
    if @refused is not none {
      <small class="danger" role="alert">"{format.help()} It's still {format.show(saved)}."</small>
    }
  </span>
}
