// The kinds of control that the questions are answered with.
import icons { Icon }
import ../rules/clock { Time, spoken }

// A radio button that's drawn as a tile, with a line that says what choosing it would mean.
pub view Choice(
  group: HtmlName,
  label: Str,
  hint: Str,
  icon: icons.Drawing,
  is_chosen: Bool,
  is_disabled: Bool = false,
  on.choose,
) {
  <label class="choice">
    <input
      type="radio"
      name={group}
      aria-label={label}
      aria-description={hint}
      checked={is_chosen}
      disabled={is_disabled}
      on.change={on.choose()}
    />
    <b><Icon name={icon}/>{label}</b>
    <small>{hint}</small>
  </label>
}

// A field for any time, and a button for each of the likely ones.
pub view TimeField(label: Str, time: Time?, likely: [Time], on.set: Time?) {
  <div class="time-field">
    <input
      type="time"
      aria-label={label}
      value={time.map(clock.to_field) else ""}
      on.input={on.set(clock.from_field(value))}
    />
    for choice in likely {
      <button type="button" class="small" aria-pressed={time == choice} on.click={on.set(choice)}>
        {spoken(choice)}
      </button>
    }
  </div>
}
