import json
import test_tabs { BrowserTab, css, open_tab, role }
import ./helpers {
  bare_table_choice, choose_new, drawn_at, enter, headline, notice_texts, open_file, open_plan,
  saved_plan, skipping,
}
import ./rules/samples

with test_tabs

fn pick_turn(tab: BrowserTab, number: Int) {
  tab.click("Turn {number}: {tab.texts(css(".turn b"))[number - 1]}")
}

fn toggle_skip(tab: BrowserTab, number: Int) {
  pick_turn(tab, number)
  tab.click("Skip this turn")
}

fn add_turn(tab: BrowserTab, name: Str) {
  tab.click("Add a turn")
  tab.click("Feature {name}")
}

fn on_sheet(tab: BrowserTab, selector: Str) -> List<Text> {
  tab.click("Run sheet")
  found = tab.texts(css(selector))
  tab.click(role(:tab, "Table"))
  found
}

fn summary(tab: BrowserTab) -> List<Text> { on_sheet(tab, ".tally, .skips") }

fn cards(tab: BrowserTab) -> List<Text> {
  on_sheet(tab, ".turn-card h3").map(title => "{title.cut('.').0}")
}

fn whole_sheet(tab: BrowserTab) -> Text { on_sheet(tab, ".run-sheet").join("") }

// The heading of the picked turn's moves, and all that's said under it.
fn changeover(tab: BrowserTab) -> List<Text> { tab.texts(css(".changeover :is(h2, p, li)")) }

test "a skipped turn stays in the running order, leaves the sheet, and comes back with one Undo" {
  tab = open_tab("/")
  marks = on_sheet(tab, "tbody td")
  toggle_skip(tab, 4)
  expect tab.count(css(".turn")) == 4 and tab.texts(css(".turn.skipped b")) == ["Pu'er brick"]
  expect tab.texts(css(".turn .badge")) == ["Covered", "Passes", "Hidden", "Skipped"]
  expect tab.texts(css(".turn small")) == ["6 moves", "1 move", "1 move"]
  expect cards(tab) == ["1", "2", "3"]
  expect summary(tab)
    == ["1 of 3 turns passes. Look again at turns 1 and 3.", "Skipped: turn 4, Pu'er brick."]
  expect marks.size == 8 * 5 and on_sheet(tab, "tbody td") == marks
  tab.click("Undo")
  expect saved_plan(tab) == samples.tea_shop() and tab.is_disabled("Undo")
  expect not tab.is_checked("Skip this turn")
}

test "a skip is saved and downloaded, and unticking it gives the same sheet back" {
  tab = open_tab("/")
  sheet = whole_sheet(tab)
  toggle_skip(tab, 4)
  tab.reload()
  expect tab.texts(css(".turn.skipped b")) == ["Pu'er brick"]
  tab.click("Download")
  choose_new(tab, bare_table_choice)
  tab.click("Replace")
  expect tab.count(css(".turn.skipped")) == 0
  open_file(tab, tab.downloads()[0].body)
  tab.click("Replace")
  expect tab.texts(css(".turn.skipped b")) == ["Pu'er brick"]
  toggle_skip(tab, 4)
  expect whole_sheet(tab) == sheet and not sheet.contains("Skipped")
}

test "a skipped turn is arranged with the rest, and is ready when it comes back" {
  tab = open_tab("/")
  toggle_skip(tab, 4)
  tab.click("Arrange the show")
  expect notice_texts(tab) == ["3 of 3 turns pass."]
  expect tab.is_checked("Skip this turn")
  tab.click("Skip this turn")
  expect drawn_at(tab, "Pu'er brick") == (400, 250)
  expect tab.texts(css(".turn .badge")) == ["Passes", "Passes", "Passes", "Passes"]
  expect cards(tab) == ["1", "2", "3", "4"] and summary(tab) == ["Every turn passes."]
}

test "a skipped turn that fails isn't counted, but still shows its verdict" {
  tab = open_tab("/")
  tab.click("Arrange the show")
  pick_turn(tab, 4)
  tab.click("Take off")
  expect summary(tab) == ["3 of 4 turns pass. Look again at turn 4."]
  toggle_skip(tab, 4)
  expect summary(tab) == ["Every turn passes.", "Skipped: turn 4, Pu'er brick."]
  expect headline(tab) == "Pu'er brick doesn't pass" and tab.count(css(".frames figure")) == 3
  expect changeover(tab) == ["Turn 4", "This turn is skipped."]
}

test "a turn that's added after a skipped one isn't skipped, and keeps its own number" {
  tab = open_tab("/")
  add_turn(tab, "Pu'er brick")
  toggle_skip(tab, 5)
  add_turn(tab, "Mooncakes")
  expect tab.is_visible("Turn 6: Mooncakes") and not tab.is_checked("Skip this turn")
  expect cards(tab) == ["1", "2", "3", "4", "6"]
  expect summary(tab)[0] == "3 of 5 turns pass. Look again at turns 1 and 3."
}

test "skipped turns are named in running order" {
  tab = open_tab("/")
  add_turn(tab, "Pu'er brick")
  toggle_skip(tab, 5)
  toggle_skip(tab, 4)
  expect summary(tab)[1] == "Skipped: turn 4, Pu'er brick; turn 5, Pu'er brick."
}

test "an older plan opens with no turn skipped, and the same sheet" {
  older = json.encode(samples.tea_shop()).replace(`,"is_skipped":false`, "")
  expect not older.contains("skip")
  sheet = whole_sheet(open_tab("/", browser: "studio"))
  tab = open_plan(skipping(samples.tea_shop(), [2]))
  open_file(tab, older.bytes)
  tab.click("Replace")
  expect tab.count(css(".turn.skipped")) == 0 and whole_sheet(tab) == sheet
}

test "the moves, their heading and their trails start from the last turn that isn't skipped" {
  tab = open_tab("/")
  toggle_skip(tab, 2)
  expect tab.count(css(".ghost-piece")) == 0
  pick_turn(tab, 3)
  expect changeover(tab)
    == ["From turn 1 to turn 3", "Move Jasmine tea from A to G.", "Move Pu'er brick from D to H."]
  expect tab.count(css(".ghost-piece")) == 2
  expect tab.texts(css(".turn small")) == ["6 moves", "2 moves", "2 moves"]

  toggle_skip(tab, 1)
  pick_turn(tab, 3)
  expect changeover(tab) == [
    "To set up turn 3",
    "Put Tall riser at E.",
    "Put Low riser at F.",
    "Put Jasmine tea at G.",
    "Put Mooncakes at B on Tall riser.",
    "Put Wild honey at C on Low riser.",
    "Put Pu'er brick at H.",
  ]
}

test "a skipped turn can be edited, dragged and removed, and its skip goes with it" {
  tab = open_tab("/")
  toggle_skip(tab, 1)
  enter(tab, "From left", "50")
  expect drawn_at(tab, "Jasmine tea") == (500, 110)
  tab.press_in("Move Jasmine tea", "space")
  tab.press("down")
  tab.press("space")
  expect summary(tab)[1] == "Skipped: turn 2, Jasmine tea."
  tab.click("Remove turn 2")
  expect summary(tab) == ["2 of 3 turns pass. Look again at turn 2."]
}

test "a tight turn shows only that it's skipped, and a lone turn can be skipped too" {
  var plan = samples.tea_shop()
  plan.camera.lens = 77
  tab = open_plan(plan)
  tab.click("Arrange the show")
  toggle_skip(tab, 2)
  expect tab.texts(css(".turn .badge")) == ["Passes", "Skipped", "Passes", "Passes", "Tight"]

  lone = open_plan(samples.bare_table())
  toggle_skip(lone, 1)
  expect summary(lone) == ["Every turn is skipped.", "Skipped: turn 1, No product."]
}
