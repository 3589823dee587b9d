// Fields that hand over only what's valid, once it has been typed in full.
import browser
import unicode
import ../notices
import ../rules/camera { screen_percent }

// A measure is kept as a whole number of steps, such as millimeters for a length in centimeters.
pub table Unit | symbol: Str | steps: Int {
  cm           | "cm"        | 10
  mm           | "mm"        | 1
  degrees      | "°"         | 1
  percent      | "%"         | screen_percent
}

fn Unit.shown(self, amount: Int) -> F64 { F64(amount) / F64(@steps) }

// Whether the field that has the focus has been typed in since it last handed anything over.
var is_typing = false

// This hears `beforeinput`, which Enter sends too. A field with an `on.input` round it would lose
// its entry to a press on the table.
fn note_typing(handle: EventHandle) {
  if browser.event_of(handle)?.as<InputEvent>()?.input_type != "insertLineBreak" {
    @is_typing = true
  }
}

pub view Measure(label: Str, amount: Int, low: Int, high: Int, unit: Unit = :cm, on.set: Int) {
  fn enter(typed: F64) {
    @is_typing = false
    if (typed * F64(unit.steps)).round().to_int(low, high) is some(steps) {
      on.set(steps)
    } else {
      notices.show(
        "{label} has to be from {unit.shown(low)} to {unit.shown(high)} {unit.symbol}.",
        kind: :warning,
      )
    }
  }

  // The browser reports no change if the same number is typed again, but that still settles a
  // label.
  fn enter_again(text: Str) {
    if @is_typing and text == "{unit.shown(amount)}" { enter(unit.shown(amount)) }
  }

  <label
    class="measure"
    on.beforeinput={note_typing(event.handle)}
    on.focusout={@is_typing = false}
  >
    <span>{label}</span>
    <span class="input">
      <input
        inputmode="decimal"
        aria-label={label}
        value={unit.shown(amount)}
        data-entered="{unit.shown(amount)}"
        on.change={enter(value)}
        on.keydown.enter={enter_again(value)}
        on.blur={enter_again(value)}
      />
      <span class="muted">{unit.symbol}</span>
    </span>
  </label>
}

// `on.slide` hears each position on the way, and then `on.set` the last, or else `on.interrupt`.
pub view Slider(
  label: Str,
  amount: Int,
  low: Int,
  high: Int,
  unit: Unit,
  on.slide: Int,
  on.set: Int,
  on.interrupt,
) {
  <div class="slider">
    <Measure
      label={label}
      amount={amount}
      low={low}
      high={high}
      unit={unit}
      on.set={on.set(value)}
    />
    <input
      type="range"
      aria-label="{label} slider"
      min={low / unit.steps}
      max={high / unit.steps}
      value={amount / unit.steps}
      on.input={on.slide(value * unit.steps)}
      on.change={on.set(value * unit.steps)}
      // A slider that's brought back to where it began reports no change.
      on.pointerup={on.set(amount)}
      on.pointercancel={on.interrupt()}
    />
  </div>
}

// A name that's left blank goes back to what it was.
pub view NameField(label: Str, name: Text, on.set: Text) {
  <label
    class="name-field"
    on.beforeinput={note_typing(event.handle)}
    on.focusout={@is_typing = false}
  >
    <span>{label}</span>
    <input
      maxlength="40"
      value={name}
      data-entered={name}
      on.change={
        @is_typing = false
        typed = unicode.trim(value)
        if not typed.is_empty() { on.set(typed) }
      }
    />
  </label>
}

// Typing that has been rubbed out again doesn't count.
pub fn is_half_typed() -> Bool {
  @is_typing and focused_field() is some((field, entered)) and field.value != entered
}

// The old text is typed back in, since the browser and Stet only see an edit end that way. It's
// then set too, in case it's from a file and longer than the field lets anyone type.
pub fn take_back_typing() {
  if is_half_typed() and focused_field() is some((field, entered)) {
    field.select()
    _ = document.exec_command(:insert_text, entered)
    field.value = entered
  }

  @is_typing = false
}

// A field's `data-entered` is the text of what the plan has.
fn focused_field() -> (HTMLInputElement, Text)? {
  field = try document.active_element?.as<HTMLInputElement>()
  (field, try field.get_attribute("data-entered"))
}

// A mouse's press takes the focus from a field, which then hands over what was typed. A finger's
// doesn't, so a drag has to call this before it changes what's picked and the field goes.
pub fn finish_typing(press: PointerEvent) {
  if not (press.touch or press.pen) { return }
  if document.active_element is some(focused) { focused.blur() }
  await next_draw()
}
