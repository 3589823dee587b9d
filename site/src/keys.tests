// The keys for Undo and Redo, while a field has the focus. These need Chromium, which has an undo
// of its own for text.
import test_tabs { BrowserTab, css, role }
import ./helpers {
  another, choose_new, enter, field_labels, open_in_chromium, open_plan, sample_choice, saved_plan,
}
import ./rules/plan { Plan }
import ./rules/samples

with test_tabs

fn click_elsewhere(tab: BrowserTab) { tab.click(css("h1")) }

test "Ctrl+Z just after entering a size gives the plan back" {
  tab = open_in_chromium()
  enter(tab, "Table width", "40")
  narrow = saved_plan(tab)
  tab.press("ctrl+z")
  click_elsewhere(tab)
  expect saved_plan(tab) == samples.tea_shop() and tab.value("Table width") == "80"
  expect tab.texts(css(".turn .badge")) == ["Covered", "Passes", "Hidden", "Passes"]
  tab.click("Redo")
  expect saved_plan(tab) == narrow and tab.value("Table width") == "40"
}

test "Ctrl+Z takes back a size that's half typed, and no more" {
  tab = open_in_chromium()
  enter(tab, "Lens", "30")
  before = saved_plan(tab)
  tab.type("Table width", "40")
  tab.press("ctrl+z")
  click_elsewhere(tab)
  expect saved_plan(tab) == before and (tab.value("Table width"), tab.value("Lens")) == ("80", "30")
}

// Opens a screen with all its fields showing, and an edit to undo. Returns the fields' labels.
fn show_fields(tab: BrowserTab, screen: Str) -> List<Text> {
  enter(tab, "Lens", "30")
  tab.click(role(:tab, screen))
  if screen == "Phones" { tab.click("Pick Comments, overlay 3") }
  fields = field_labels(tab)
  expect not fields.is_empty() and fields.size == tab.count(css("input:not([type])"))
  fields
}

// What's saved, and what a field shows.
fn state(tab: BrowserTab, field: Str) -> (Text?, Text) {
  (tab.stored(:local, "plan"), tab.value(field))
}

test "in every field with nothing half typed, the keys do just what the buttons do" {
  set_time_limit(360s)
  tab = open_in_chromium()
  for field in show_fields(tab, each("Table", "Phones", "Run sheet")) {
    before = state(tab, field)
    enter(tab, field, another(before.1))
    after = state(tab, field)
    expect after.0 != before.0

    for redo in ["ctrl+shift+z", "ctrl+y"] {
      tab.press("ctrl+z")
      expect state(tab, field) == before and tab.is_enabled("Redo")
      tab.press(redo)
      expect state(tab, field) == after and tab.is_disabled("Redo")
    }

    // Leaving the field enters nothing, which would be a step of its own.
    tab.press("ctrl+z")
    click_elsewhere(tab)
    expect state(tab, field) == before and tab.is_enabled("Redo")
  }
}

test "in every field, Ctrl+Z takes back what's half typed, and nothing that was entered" {
  set_time_limit(360s)
  tab = open_in_chromium()
  for field in show_fields(tab, each("Table", "Phones", "Run sheet")) {
    before = state(tab, field)
    enter(tab, field, another(before.1))
    after = state(tab, field)

    // The browser would take these keys and those before Enter as one run of typing.
    for key in ["5", "backspace", "x"] {
      tab.press(key)
      expect tab.value(field) != after.1
      tab.press("ctrl+z")
      expect state(tab, field) == after
    }

    tab.press("ctrl+z")
    expect state(tab, field) == before

    // Redo waits until the typing is out of the way, and the typing isn't entered afterward.
    tab.type(field, "7")
    tab.press("ctrl+y")
    expect state(tab, field) == (before.0, "7")
    tab.press("ctrl+z")
    click_elsewhere(tab)
    expect state(tab, field) == before and tab.is_enabled("Redo")
  }
}

test "nothing is half typed once an entry is refused, or the typing is rubbed out" {
  tab = open_in_chromium()
  enter(tab, "Lens", "30")
  enter(tab, "Table width", "900")
  tab.press("ctrl+z")
  expect (tab.value("Table width"), tab.value("Lens")) == ("80", "26")
  for key in ["end", "5", "backspace", "ctrl+y"] { tab.press(key) }
  expect (tab.value("Table width"), tab.value("Lens")) == ("80", "30")
}

test "an entry is finished however its number was spelled, and text that isn't one is half typed" {
  tab = open_in_chromium()
  enter(tab, "Table width", "70")
  enter(tab, "Table depth", "deep")
  tab.press("ctrl+z")
  expect (tab.value("Table width"), tab.value("Table depth")) == ("70", "55")
  enter(tab, "Table depth", each("60.0", " 60", "６０", "60.01"))
  tab.press("ctrl+z")
  tab.press_in("Table width", "ctrl+z")
  expect saved_plan(tab) == samples.tea_shop() and tab.value("Table width") == "80"
}

test "typing that's taken back leaves no complaint, and doesn't spoil the next entry" {
  tab = open_in_chromium()
  enter(tab, "Lens", "30")
  enter(tab, "Lens", "wide")
  expect tab.has_text(css("body"), "This isn't valid.")
  tab.press("ctrl+z")
  expect not tab.has_text(css("body"), "This isn't valid.")
  tab.press("ctrl+z")
  enter(tab, "Lens", "30")
  expect saved_plan(tab).camera.lens == 30
}

test "a title that's too long to type comes back whole" {
  plan = Plan { ..samples.tea_shop(), title: "W".repeat(50) }
  tab = open_plan(plan)
  tab.click("Run sheet")
  tab.type("Title", "Oolong")
  tab.press("ctrl+z")
  click_elsewhere(tab)
  expect tab.value("Title") == plan.title and tab.is_disabled("Undo")
}

test "the keys work on a slider and a checkbox too" {
  tab = open_in_chromium()
  tab.press_in("Lens slider", "right")
  tab.press("ctrl+z")
  expect tab.value("Lens slider") == "26" and tab.value("Lens") == "26"
  tab.click("Pinned")
  tab.press("ctrl+z")
  expect not tab.is_checked("Pinned") and tab.is_disabled("Undo")
}

test "Ctrl+Z doesn't reach the plan while a dialog is open" {
  tab = open_in_chromium()
  enter(tab, "Lens", "30")
  choose_new(tab, sample_choice)
  tab.press("ctrl+z")
  tab.click("Cancel")
  expect tab.value("Lens") == "30"

  tab.click(role(:tab, "Phones"))
  tab.click("Add a shape")
  tab.press_in("Phone's name", "ctrl+z")
  tab.click("Cancel")
  tab.click(role(:tab, "Table"))
  expect tab.value("Lens") == "30"
}
