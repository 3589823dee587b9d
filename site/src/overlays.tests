import test_tabs { BrowserTab, css, open_tab }
import ./helpers { enter, headline, reasons }

with test_tabs

fn open_phone(name: Str) -> BrowserTab {
  tab = open_tab("/")
  tab.click(test_tabs.role(:tab, "Phones"))
  tab.click("Draw on {name}")
  tab
}

fn trace(tab: BrowserTab, from: (F64, F64), to: (F64, F64)) {
  tab.point_at(css(".sketch"), from.0, from.1)
  tab.pointer_down()
  tab.point_at(css(".sketch"), to.0, to.1)
}

// The picked overlay's edges, to the nearest percent, since a pointer only lands on whole pixels.
fn edges(tab: BrowserTab) -> List<F64> {
  ["Left", "Top", "Right", "Bottom"].map(edge => (tab.value(edge).to_float() else -1.0).round())
}

test "a product passes once the phones that cover it aren't chosen, but not with none chosen" {
  tab = open_phone("Tall")
  tab.click("Check on Classic")
  expect reasons(tab) == "Its label is under the comments on Foldable."
  tab.click("Check on Foldable")
  expect headline(tab) == "Jasmine tea passes" and reasons(tab) == "Its label is uncovered on Tall."
  tab.click("Check on Tall")
  expect headline(tab) == "Jasmine tea isn't checked"
}

test "an overlay that's drawn over the label fails it on that phone alone" {
  tab = open_phone("Tall")
  tab.type("What to draw", "Coupon")
  trace(tab, (600.0, 660.0), (200.0, 500.0))
  tab.pointer_up()
  expect edges(tab) == [20.0, 50.0, 60.0, 66.0]
  expect reasons(tab)
    == "Its label is under the coupon on Tall. Its label is under the comments on Classic and Foldable."
  tab.click("Undo")
  expect tab.count(css(".overlay")) == 5 and tab.is_disabled("Undo")
}

test "an overlay keeps its size at the screen's edge, and is resized by a corner" {
  tab = open_phone("Tall")
  trace(tab, (400.0, 300.0), (600.0, 400.0))
  tab.pointer_up()
  trace(tab, (500.0, 350.0), (1100.0, 450.0))
  tab.pointer_up()
  expect edges(tab) == [80.0, 40.0, 100.0, 50.0]
  trace(tab, (800.0, 400.0), (700.0, 200.0))
  tab.pointer_up()
  expect edges(tab) == [70.0, 20.0, 100.0, 50.0]
}

test "a click draws nothing, and nor does a drag that ends with Escape" {
  tab = open_phone("Tall")
  trace(tab, (500.0, 300.0), (503.0, 302.0))
  tab.pointer_up()
  trace(tab, (400.0, 300.0), (600.0, 400.0))
  expect tab.count(css(".overlay")) == 6
  tab.press("escape")
  tab.pointer_up()
  expect tab.count(css(".overlay")) == 5 and tab.is_disabled("Undo")
}

test "an overlay's edges can be typed, and can't cross" {
  tab = open_phone("Classic")
  tab.click("Pick Comments, overlay 3")
  expect tab.count(css(".tools li .badge")) == 1
  enter(tab, "Top", "95")
  expect tab.is_visible("Top has to be from 0 to 89.7 %.")
  enter(tab, "Top", "70")
  expect reasons(tab) == "Its label is under the comments on Foldable."
  tab.click("Draw on Foldable")
  tab.click("Remove Comments, overlay 3")
  expect headline(tab) == "Jasmine tea passes"
  tab.click("Add in the middle")
  expect edges(tab) == [35.0, 42.0, 65.0, 58.0]
}

test "a double click on Remove takes one overlay, and not the next one too" {
  tab = open_phone("Classic")
  tab.click("Check on Foldable")
  tab.double_click("Remove Coupon, overlay 2")
  expect tab.texts(css(".tools li .plain")).size == 4
  expect headline(tab) == "Jasmine tea doesn't pass"
  expect reasons(tab) == "Its label is under the comments on Classic."
}

test "a click after a pause removes the next overlay, and so does each press of a key" {
  tab = open_phone("Tall")
  tab.double_click("Remove Host bar, overlay 1")
  test_tabs.wait(1s)
  tab.click("Remove Coupon, overlay 1")
  tab.press_in("Remove Comments, overlay 1", "enter")
  tab.press("enter")
  expect tab.texts(css(".tools li .plain")) == ["Buttons"]
}
