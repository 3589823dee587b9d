// The keys for Undo and Redo, while a field has the focus. These need Chromium, which has an undo
// of its own for text.
import test_tabs { BrowserTab, css, open_tab }
import ./helpers { enter, saved_plan }
import ./rules/samples

with test_tabs

// Measuring something moves the test to Chromium.
fn open_in_chromium() -> BrowserTab {
  tab = open_tab("/")
  _ = tab.bounding_box("Undo")
  tab
}

fn click_elsewhere(tab: BrowserTab) { tab.click(css("h1")) }

test "Ctrl+Z just after entering a size gives the plan back" {
  tab = open_in_chromium()
  enter(tab, "Table width", "40")
  narrow = saved_plan(tab)
  tab.press("ctrl+z")
  click_elsewhere(tab)
  expect saved_plan(tab) == samples.tea_shop() and tab.value("Table width") == "80"
  expect tab.texts(css(".turn .badge")) == ["Covered", "Passes", "Hidden", "Passes"]
  tab.click("Redo")
  expect saved_plan(tab) == narrow and tab.value("Table width") == "40"
}

test "Ctrl+Z takes back a size that's half typed, and no more" {
  tab = open_in_chromium()
  enter(tab, "Lens", "30")
  before = saved_plan(tab)
  tab.type("Table width", "40")
  tab.press("ctrl+z")
  click_elsewhere(tab)
  expect saved_plan(tab) == before and (tab.value("Table width"), tab.value("Lens")) == ("80", "30")
}
