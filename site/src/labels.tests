// A label shrinks to fit its box, and comes back when the box has room.
import json
import test_tabs { BrowserTab, open_tab }
import ./helpers { enter, headline, open_file, open_in_chromium, open_stored, reasons }
import ./rules/samples

with test_tabs

fn label(tab: BrowserTab) -> Text {
  "{tab.value("Label width")} by {tab.value("Label height")}, {tab.value("Above base")} up"
}

test "a covered label still fails after a typo in its box's width is corrected" {
  tab = open_tab("/")
  enter(tab, "From left", "48")
  enter(tab, "From front", "17")
  for (box, width) in [("1", "1"), ("5", "5"), ("9", "7.2"), ("20", "7.2")] {
    enter(tab, "Width", box)
    expect tab.value("Label width") == width
    if width == "7.2" {
      expect headline(tab) == "Jasmine tea doesn't pass"
      expect reasons(tab) == "Its label is under the comments on Classic."
    }
  }
}

test "a label comes back after a reload, and from a file" {
  tab = open_tab("/")
  enter(tab, "Height", "1.5")
  expect label(tab) == "7.2 by 1.5, 0 up"
  tab.reload()
  enter(tab, "Height", "8")
  expect label(tab) == "7.2 by 6, 2 up"
  tab.click("Download")

  other = open_tab("/", browser: "studio")
  open_file(other, tab.downloads()[0].body)
  enter(other, "Height", "15")
  expect label(other) == "7.2 by 6, 3 up"
}

test "entering one of a label's measurements settles all three, until it's undone" {
  tab = open_tab("/")
  enter(tab, "Width", "5")
  enter(tab, "Height", "8")
  enter(tab, "Label width", "4")
  enter(tab, "Width", "9")
  enter(tab, "Height", "15")
  expect label(tab) == "4 by 6, 2 up"

  for _ in 0..3 { tab.click("Undo") }
  enter(tab, "Width", "9")
  enter(tab, "Height", "15")
  expect label(tab) == "7.2 by 6, 3 up"
}

test "an older plan opens with its labels as they are" {
  older = json.encode(samples.tea_shop()).replace(`"width":72`, `"width":10`)
  expect not older.contains("full_label")
  tab = open_stored(older)
  enter(tab, "Width", "20")
  expect label(tab) == "1 by 6, 3 up"
}

test "entering the number that's already shown settles the label too" {
  tab = open_in_chromium()  // Only a real browser sees no change in such an entry.
  enter(tab, "Width", "5")
  field = each("Label width", "Label height", "Above base")
  tab.type(field, tab.value(field))
  tab.press(each("enter", "tab"))
  enter(tab, "Width", "9")
  expect label(tab) == "5 by 6, 3 up"
}

test "a visit to a label's field settles nothing, and nor does typing that's undone" {
  tab = open_in_chromium()
  enter(tab, "Width", "5")
  enter(tab, "Lens", "30")
  tab.focus("Label width")
  for key in each("tab", "x enter", "4 ctrl+z", "4 ctrl+z enter", "4 backspace ctrl+z").words() {
    tab.press(key)
  }

  enter(tab, "Width", "9")
  expect label(tab) == "7.2 by 6, 3 up"
}

test "a taller label slides down to fit, and stays there when its box grows" {
  tab = open_tab("/")
  enter(tab, "Label height", "14")
  expect label(tab) == "7.2 by 14, 1 up"
  enter(tab, "Height", "20")
  expect label(tab) == "7.2 by 14, 1 up"
}
