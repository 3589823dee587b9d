// Fields that hand over only what's valid, once it has been typed in full.
import browser
import unicode
import ../notices
import ../rules/camera { screen_percent }
import ./undo_keys { command_for }

// A measure is kept as a whole number of steps, such as millimeters for a length in centimeters.
pub table Unit | symbol: Str | steps: Int {
  cm           | "cm"        | 10
  mm           | "mm"        | 1
  degrees      | "°"         | 1
  percent      | "%"         | screen_percent
}

fn Unit.shown(self, amount: Int) -> F64 { F64(amount) / F64(@steps) }

pub view Measure(label: Str, amount: Int, low: Int, high: Int, unit: Unit = :cm, on.set: Int) {
  fn enter(typed: F64) {
    if (typed * F64(unit.steps)).round().to_int(low, high) is some(steps) {
      on.set(steps)
    } else {
      notices.show(
        "{label} has to be from {unit.shown(low)} to {unit.shown(high)} {unit.symbol}.",
        kind: :warning,
      )
    }
  }

  <Field
    label={label}
    entered={:number(unit.shown(amount))}
    symbol={unit.symbol}
    on.number={enter(value)}
  />
}

// `on.slide` hears each position on the way, and then `on.set` the last, or else `on.interrupt`.
pub view Slider(
  label: Str,
  amount: Int,
  low: Int,
  high: Int,
  unit: Unit,
  on.slide: Int,
  on.set: Int,
  on.interrupt,
) {
  <div class="slider">
    <Measure
      label={label}
      amount={amount}
      low={low}
      high={high}
      unit={unit}
      on.set={on.set(value)}
    />
    <input
      type="range"
      aria-label="{label} slider"
      min={low / unit.steps}
      max={high / unit.steps}
      value={amount / unit.steps}
      on.input={on.slide(value * unit.steps)}
      on.change={on.set(value * unit.steps)}
      // A slider that's brought back to where it began reports no change.
      on.pointerup={on.set(amount)}
      on.pointercancel={on.interrupt()}
    />
  </div>
}

// A name that's left blank goes back to what it was.
pub view NameField(label: Str, name: Text, on.set: Text) {
  fn enter(typed: Str) {
    trimmed = unicode.trim(typed)
    if not trimmed.is_empty() { on.set(trimmed) }
  }

  <Field label={label} entered={:words(name)} on.words={enter(value)}/>
}

type Entry = number(F64) | words(Text)

fn Entry.text(self) -> Text {
  match self {
    :number(number) => "{number}"
    :words(words) => words
  }
}

// This has the whole rule for what's half typed. `entered` is what the plan has.
//
// Typing lasts from a change to the text until the field hands that over, loses the focus, or hears
// a key for Undo or Redo that does something. The field is half typed while typing lasts and its
// text isn't what was entered. Undo's key then only takes the typing back, and Redo's do nothing.
// At any other time, those keys go on to the page.
view Field(label: Str, entered: Entry, symbol: Str = "", on.number: F64, on.words: Text) {
  // The text alone wouldn't tell, since a field can go on showing "60.0" once that's entered as 60.
  var is_typing = false

  // This hears `beforeinput`, which Enter sends too. A field with an `on.input` round it would lose
  // its entry to a press on the table.
  fn note_typing(handle: EventHandle) {
    if browser.event_of(handle)?.as<InputEvent>()?.input_type != "insertLineBreak" {
      @is_typing = true
    }
  }

  fn hand_over(entry: Entry) {
    @is_typing = false
    match entry {
      :number(number) => on.number(number)
      :words(words) => on.words(words)
    }
  }

  // The browser reports no change if the same number is typed again, but that still settles a
  // label.
  fn hand_over_if_retyped(text: Str) {
    if @is_typing and text == entered.text() { hand_over(entered) }
  }

  fn press(event: KeyEvent) {
    command = command_for(event) else return
    input = document.active_element?.as<HTMLInputElement>() else return
    if @is_typing and input.value != entered.text() {
      event.stop_propagation()
      if command is :redo { return }
      type_back(input, entered.text())
    }

    // Even typing that was rubbed out ends here, or leaving the field would count it as retyped.
    @is_typing = false
  }

  <label
    class={if entered is :number(_) { "measure" } else { "name-field" }}
    on.beforeinput={note_typing(event.handle)}
    on.keydown={press(event)}
    on.focusout={@is_typing = false}
  >
    <span>{label}</span>
    match entered {
      :number(number) => <span class="input">
        <input
          inputmode="decimal"
          aria-label={label}
          value={number}
          on.change={hand_over(:number(value))}
          on.keydown.enter={hand_over_if_retyped(value)}
          on.blur={hand_over_if_retyped(value)}
        />
        <span class="muted">{symbol}</span>
      </span>
      :words(words) => <input maxlength="40" value={words} on.change={hand_over(:words(value))}/>
    }
  </label>
}

// The old text is typed back in, since the browser and Stet only see an edit end that way. It's
// then set too, in case it's from a file and longer than the field lets anyone type.
fn type_back(input: HTMLInputElement, text: Str) {
  input.select()
  _ = document.exec_command(:insert_text, text)
  input.value = text
}

// A mouse's press takes the focus from a field, which then hands over what was typed. A finger's
// doesn't, so a drag has to call this before it changes what's picked and the field goes.
pub fn finish_typing(press: PointerEvent) {
  if not (press.touch or press.pen) { return }
  if document.active_element is some(focused) { focused.blur() }
  await next_draw()
}
