import json
import test_tabs { BrowserTab, css, open_tab }
import ./helpers { bare_table_choice, choose_new, enter, headline, open_stored }
import ./rules/samples

with test_tabs

fn with_a_tight_first_turn() -> BrowserTab {
  tab = open_tab("/")
  enter(tab, "From left", "32")
  enter(tab, "From front", "24")
  tab
}

test "a turn that only just passes is tight, unless no room is asked for" {
  tab = with_a_tight_first_turn()
  expect headline(tab) == "Jasmine tea passes"
  expect tab.texts(css(".turn .badge")) == ["Passes", "Tight", "Passes", "Hidden", "Passes"]
  enter(tab, "Room to spare", "0")
  expect tab.texts(css(".turn .badge")) == ["Passes", "Passes", "Hidden", "Passes"]
  enter(tab, "Room to spare", "3")
  expect tab.texts(css(".turn .badge")) == ["Passes", "Tight", "Passes", "Hidden", "Passes"]
}

test "the sheet prints the room to spare, and marks a tight turn but counts it as passing" {
  tab = with_a_tight_first_turn()
  enter(tab, "Room to spare", "1.5")
  tab.click("Run sheet")
  expect tab.texts(css(".setup div:last-child > *")) == ["Room to spare", "1.5 cm"]
  expect tab.texts(css(".turn-card h3"))[..2]
    == ["1. Jasmine tea Passes Tight", "2. Mooncakes Passes"]
  expect tab.texts(css(".tally")) == ["3 of 4 turns pass. Look again at turn 3."]
}

test "room to spare is from 0 to 3 cm, and is undone and saved" {
  tab = open_tab("/")
  enter(tab, "Room to spare", each("3.1", "-0.1"))
  expect tab.is_visible("Room to spare has to be from 0 to 3 cm.") and tab.is_disabled("Undo")
  enter(tab, "Room to spare", "2.5")
  tab.click("Undo")
  expect tab.value("Room to spare") == "1"
  tab.click("Redo")
  tab.reload()
  expect tab.value("Room to spare") == "2.5"
}

test "a bare table keeps the room to spare, as it does the camera" {
  tab = open_tab("/")
  enter(tab, "Room to spare", "2")
  choose_new(tab, bare_table_choice)
  tab.click("Replace")
  expect headline(tab) == "Nothing is featured yet" and tab.value("Room to spare") == "2"
}

test "an older plan opens with 1 cm and no pins" {
  older = json.encode(samples.tea_shop())
    .replace(`,"room_to_spare":10`, "")
    .replace(`,"is_pinned":false`, "")
    .replace("Jasmine", "Old")
  expect not older.contains("room") and not older.contains("pinned")
  tab = open_stored(older)
  expect headline(tab) == "Old tea doesn't pass" and tab.value("Room to spare") == "1"
  expect not tab.is_checked("Pinned") and tab.count(css(".pinned")) == 0
}
