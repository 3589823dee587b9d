import codec
import test_tabs { BrowserTab, css, open_tab }
import ./helpers { reasons }

with test_tabs

fn open_phones() -> BrowserTab {
  tab = open_tab("/")
  tab.click("Phones")
  tab
}

test "a new shape is refused until it makes sense, and is then checked like the rest" {
  tab = open_phones()
  tab.click("Add a shape")
  tab.type("Phone's name", "Tall")
  tab.click("Add phone")
  expect tab.is_visible("Give it a name that no other phone has.")
  tab.type("Phone's name", "extra  TALL")
  tab.click("Add phone")
  expect tab.is_visible("Give it a name that no other phone has.")
  tab.type("Phone's name", "Tablet")
  tab.type("Height in pixels", "")
  tab.click("Add phone")
  expect tab.is_visible("The width and height have to be whole numbers from 1 to 9999.")
  tab.type("Height in pixels", "720")
  tab.click("Add phone")
  expect tab.is_visible("The screen has to be 1 to 3 times as tall as it's wide.")
  tab.type("Height in pixels", "1440")
  tab.click("Add phone")
  expect tab.is_visible("Overlays on Tablet") and tab.is_visible("9 : 12")
  expect reasons(tab) == "Its label is under the comments on Classic, Foldable and Tablet."
}

test "every shape can be deleted, and Undo brings one back" {
  tab = open_phones()
  tab.click("Draw on Extra tall")
  for name in ["Extra tall", "Foldable", "Classic", "Tall"] { tab.click("Delete {name}") }
  expect tab.is_visible("Add a phone shape to check your labels on.")
  tab.click("Undo")
  expect reasons(tab) == "Its label is uncovered on Tall."
}

test "a screenshot can be laid under the overlays to trace" {
  pixel = "iVBORw0KGgoAAAANSUhEUgAAAAEAAAABCAYAAAAfFcSJAAAADUlEQVR42mNkYPhfDwAChwGA60e6kgAAAABJRU5ErkJggg=="
  tab = open_phones()
  tab.add_file("app.png", "image/png", codec.from_base64(pixel) else panic("it's base64"))
  tab.drop_files(css(".stand"), ["app.png"])
  expect tab.count(css("img.tracing")) == 1
  tab.click("Hide the screenshot")
  expect tab.count(css("img.tracing")) == 0
}
