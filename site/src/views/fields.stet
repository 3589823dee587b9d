// Fields that hand over only what's valid, once it has been typed in full.
import browser
import unicode
import ../notices

// A measure is kept as a whole number of steps, such as millimeters for a length in centimeters.
pub table Unit | symbol: Str | steps: Int {
  cm           | "cm"        | 10
  mm           | "mm"        | 1
  degrees      | "°"         | 1
  percent      | "%"         | 10
}

fn Unit.shown(self, amount: Int) -> F64 { F64(amount) / F64(@steps) }

pub view Measure(label: Str, amount: Int, low: Int, high: Int, unit: Unit = :cm, on.set: Int) {
  fn enter(typed: F64) {
    if (typed * F64(unit.steps)).round().to_int(low, high) is some(steps) {
      on.set(steps)
    } else {
      notices.show(
        "{label} has to be from {unit.shown(low)} to {unit.shown(high)} {unit.symbol}.",
        kind: :warning,
      )
    }
  }

  <label class="measure">
    <span>{label}</span>
    <span class="input">
      <input
        inputmode="decimal"
        aria-label={label}
        value={unit.shown(amount)}
        on.change={enter(value)}
      />
      <span class="muted">{unit.symbol}</span>
    </span>
  </label>
}

// `on.slide` hears each position on the way, and then `on.set` the last, or else `on.interrupt`.
pub view Slider(
  label: Str,
  amount: Int,
  low: Int,
  high: Int,
  unit: Unit,
  on.slide: Int,
  on.set: Int,
  on.interrupt,
) {
  <div class="slider">
    <Measure
      label={label}
      amount={amount}
      low={low}
      high={high}
      unit={unit}
      on.set={on.set(value)}
    />
    <input
      type="range"
      aria-label="{label} slider"
      min={low / unit.steps}
      max={high / unit.steps}
      value={amount / unit.steps}
      on.input={on.slide(value * unit.steps)}
      on.change={on.set(value * unit.steps)}
      // A slider that's brought back to where it began reports no change.
      on.pointerup={on.set(amount)}
      on.pointercancel={on.interrupt()}
    />
  </div>
}

// A name that's left blank goes back to what it was.
pub view NameField(label: Str, name: Text, on.set: Text) {
  <label class="name-field">
    <span>{label}</span>
    <input
      maxlength="40"
      value={name}
      on.change={
        typed = unicode.trim(value)
        if not typed.is_empty() { on.set(typed) }
      }
    />
  </label>
}

// A mouse's press takes the focus from a field, which then hands over what was typed. A finger's
// doesn't, so a drag has to call this before it changes what's picked and the field goes.
pub fn finish_typing(press: PointerEvent) {
  if not (press.touch or press.pen) { return }
  if document.active_element is some(focused) { focused.blur() }
  await next_draw()
}
