import test_tabs { BrowserTab, css, open_tab }
import ./helpers { drawn_at, enter, open_file }

with test_tabs

fn pinned(tab: BrowserTab) -> List<Text> { tab.texts(css(".item:has(.pinned) > span")) }

test "a pin shows in the list of products, and is undone and saved" {
  tab = open_tab("/")
  tab.click("Pick Wild honey")
  tab.click("Pinned")
  expect pinned(tab) == ["Wild honey"] and tab.is_checked("Pinned")
  tab.click("Undo")
  expect pinned(tab) == [] and not tab.is_checked("Pinned")
  tab.click("Redo")
  tab.reload()
  expect pinned(tab) == ["Wild honey"]
  tab.click("Pick Wild honey")
  tab.click("Pinned")
  expect pinned(tab) == []
  tab.click("Pick Low riser")
  expect not tab.is_visible("Pinned")
}

test "a pinned product can still be moved and measured, and stays pinned" {
  tab = open_tab("/")
  tab.click("Pinned")
  enter(tab, "From left", "50")
  enter(tab, "Width", "8")
  expect drawn_at(tab, "Jasmine tea") == (500, 110) and pinned(tab) == ["Jasmine tea"]
}

test "pins and room to spare are downloaded with the plan" {
  tab = open_tab("/")
  tab.click("Pinned")
  enter(tab, "Room to spare", "0")
  tab.click("Download")
  other = open_tab("/", browser: "studio")
  open_file(other, tab.downloads()[0].body)
  expect pinned(other) == ["Jasmine tea"] and other.value("Room to spare") == "0"
}
