// A field for a number that's saved as soon as it's entered.
import ./format { Format }

// Text that can't be read stays in the field, with a note that the saved value still stands.
pub view Field(label: Str, saved: Int, format: Format, on.change: Int) {
  var refused: Text? = none

  task forget_refusal {
    restart on saved

    @refused = none
  }

  fn enter(typed: Str) {
    number = format.read(typed)
    @refused = if number is none { typed } else { none }
    if number is some(accepted) { on.change(accepted) }
  }

  <span class="field">
    <input
      class.short={format is :time | :count}
      aria-label={label}
      aria-invalid={@refused is not none}
      autocomplete="off"
      value={@refused else format.show(saved)}
      on.change={enter(value)}
    />
    if @refused is not none {
      <small class="danger" role="alert">"{format.help()} It's still {format.show(saved)}."</small>
    }
  </span>
}
