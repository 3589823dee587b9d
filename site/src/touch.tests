import test_tabs { BrowserTab, css, open_blank_tab }
import ./helpers { another, drawn_at, field_labels }

with test_tabs

fn open_tablet(browser: Str = "tablet") -> BrowserTab {
  tab = open_blank_tab(browser)
  tab.add_touch_screen()
  tab.resize(1400, 1000)
  tab.visit("/")
  tab
}

test "a measurement that's half typed is kept when a finger drags another product" {
  tab = open_tablet()
  tab.type("Width", "12")
  tab.finger_down(css(".board"), 190, 150)
  tab.finger_move(css(".board"), 140, 150)
  tab.finger_up()
  expect tab.value("Width") == "11" and drawn_at(tab, "Pu'er brick") == (140, 380)
  tab.click("Pick Jasmine tea")
  expect tab.value("Width") == "12"
}

// Drags the brick on the table, or the coupon on a phone.
fn swipe(tab: BrowserTab, screen: Str) {
  if screen == "Table" {
    tab.finger_down(css(".board"), 190, back_of_brick(tab) + 20.0)
    tab.finger_move(css(".board"), 140, back_of_brick(tab) + 20.0)
  } else {
    tab.finger_down(css(".sketch"), 150, 150)
    tab.finger_move(css(".sketch"), 100, 150)
  }

  tab.finger_up()
}

// The drawing's y is measured from the back of the table, so it changes with the table's depth.
fn back_of_brick(tab: BrowserTab) -> F64 {
  tab.attribute(css(".piece.tone-indigo .body"), "y")?.to_float() else panic("it's on the table")
}

// Changes each of a screen's fields in turn, with a swipe after it. Returns what was saved then.
fn plans_saved(screen: Str, presses_enter: Bool) -> List<Text?> {
  tab = open_tablet(if presses_enter { "with Enter" } else { "without" })
  tab.click(test_tabs.role(:tab, screen))
  pick = if screen == "Table" { "Pick Jasmine tea" } else { "Pick Comments, overlay 3" }
  tab.click(pick)
  fields = field_labels(tab)
  expect fields.size >= 4

  var saved = List<Text?>()
  for field in fields {
    tab.type(field, another(tab.value(field)))
    if presses_enter { tab.press("enter") }
    swipe(tab, screen)
    saved.push(tab.stored(:local, "plan"))
    tab.store(:local, "plan", none)
    tab.click(pick)
  }

  saved
}

test "in every field, a finger that goes on to drag something does what Enter would have" {
  set_time_limit(360s)
  screen = each("Table", "Phones")
  entered = plans_saved(screen, true)
  expect not entered.has(none)
  expect plans_saved(screen, false) == entered
}

// Puts a finger on the middle of a slider and slides it to the right, without lifting it.
fn slide(tab: BrowserTab, slider: Str) {
  box = tab.bounding_box(slider)
  tab.finger_down(slider, box.width / 2.0, box.height / 2.0)
  tab.finger_move(slider, box.width * 0.8, box.height / 2.0)
}

test "a slider whose touch is interrupted goes back to what's saved" {
  tab = open_tablet()
  slide(tab, "Lens slider")
  expect tab.value("Lens") != "26"
  tab.cancel_touch()
  expect tab.value("Lens") == "26" and tab.value("Lens slider") == "26"
}

test "a scroll that begins on a slider leaves the camera alone" {
  tab = open_tablet()
  tab.resize(390, 800)
  box = tab.bounding_box("Lens slider")
  tab.finger_down("Lens slider", box.width / 2.0, box.height / 2.0)
  tab.finger_move("Lens slider", box.width / 2.0, -140)
  tab.finger_up()
  expect tab.value("Lens") == "26" and tab.is_disabled("Undo")
}

test "however a touch ends, on anything that follows a finger, what's shown is what's saved" {
  set_time_limit(360s)
  is_interrupted = each(true, false)
  tab = open_tablet()
  sliders = tab.texts(css(".slider .measure > span:first-child")).map(label => "{label} slider")
  expect sliders.size == tab.count(css("input[type=range]"))

  controls: List<Text> = ["board"] + sliders + ["sketch"]
  for control in controls {
    if control == "sketch" { tab.click(test_tabs.role(:tab, "Phones")) }
    before = downloaded(tab)
    if sliders.has(control) {
      slide(tab, control)
    } else {
      tab.finger_down(css(".{control}"), 150, 150)
      tab.finger_move(css(".{control}"), 100, 150)
    }

    if is_interrupted { tab.cancel_touch() } else { tab.finger_up() }
    shown = downloaded(tab)
    tab.reload()
    expect downloaded(tab) == shown and (shown == before) == is_interrupted
  }
}

// A download has the plan as it's shown, whether or not that's been saved.
fn downloaded(tab: BrowserTab) -> Text {
  tab.click("Download")
  tab.downloads().last()?.text() else panic("it was just downloaded")
}
