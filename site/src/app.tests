import test_tabs { css, open_tab }
import ./helpers { drawn_at, enter, headline }

with test_tabs

test "the first screen says which phones cover the label, and with what" {
  tab = open_tab("/")
  expect tab.texts(css(".verdict h2")) == ["Jasmine tea doesn't pass"]
  expect tab.texts(css(".verdict p"))
    == ["Its label is under the comments on Classic and Foldable."]
  expect tab.texts(css("figcaption .badge")) == ["Passes", "Covered", "Covered"]
  expect tab.count(css(".overlay-comments.at-fault")) == 2 and tab.count(css(".at-fault")) == 2
  expect tab.count(css("figure:first-child .passing")) == 1
    and tab.count(css(".handset.passing")) == 1
}

test "each turn has its own verdict" {
  tab = open_tab("/")
  expect tab.texts(css(".turn .badge")) == ["Covered", "Passes", "Hidden", "Passes"]
  tab.click("Turn 2: Mooncakes")
  expect tab.texts(css(".verdict p")) == ["Its label is uncovered on Tall, Classic and Foldable."]
  tab.click("Turn 3: Wild honey")
  expect tab.texts(css(".verdict p")) == ["Its label is behind Pu'er brick."]
  expect tab.texts(css("figcaption .badge")) == ["Hidden", "Hidden", "Hidden"]
}

test "every screen fits a phone" {
  tab = open_tab("/")
  tab.resize(360, 740)
  for screen in ["Phones", "Run sheet", "Table"] {
    tab.click(screen)
    expect not tab.overflows_horizontally(css("html"))
  }
}

test "nothing that's clicked or typed at random makes the page panic" {
  set_time_limit(180s)
  tab = open_tab("/")
  tab.click(each("Table", "Phones", "Run sheet"))
  tab.run_random_steps(60)
}

test "Undo goes back exactly 200 steps" {
  set_time_limit(360s)
  tab = open_tab("/")
  enter(tab, "Lens", "30")
  tab.focus("Jasmine tea on the table")
  for _ in 0..100 {
    tab.press("right")
    tab.press("left")
  }

  for _ in 0..200 {
    expect tab.is_enabled("Undo")
    tab.click("Undo")
  }

  expect tab.is_disabled("Undo")
  expect drawn_at(tab, "Jasmine tea") == (330, 110) and tab.value("Lens") == "30"
}

test "the example in README.md leads from a covered label to a sheet on which every turn passes" {
  tab = open_tab("/")
  expect headline(tab) == "Jasmine tea doesn't pass"
  tab.click("Move to a clear spot")
  expect drawn_at(tab, "Jasmine tea") == (320, 260) and headline(tab) == "Jasmine tea passes"
  tab.click("Turn 3: Wild honey")
  tab.click("Move to a clear spot")
  expect headline(tab) == "Wild honey passes"

  tab.click("Run sheet")
  tab.click("Print")
  tab.set_printing(true)
  expect tab.texts(css(".tally")) == ["Every turn passes."]
  expect tab.texts(css(".tags b")).join("") == "ABCDEFGHI"
  expect tab.texts(css(`[aria-label="Turn 2"] li`)) == ["Move Jasmine tea from A to G."]
}
