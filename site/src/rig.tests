import test_tabs { css, open_tab }
import ./helpers { drawn_at, enter, headline, reasons }

with test_tabs

test "tilting the camera down lifts the label out of the comments" {
  tab = open_tab("/")
  tab.type("Tilt down slider", "28")
  expect headline(tab) == "Jasmine tea passes" and tab.value("Tilt down") == "28"
  tab.click("Undo")
  expect headline(tab) == "Jasmine tea doesn't pass" and tab.is_disabled("Undo")
}

test "a longer lens crops the label on the tall phone first" {
  tab = open_tab("/")
  tab.click("Turn 3: Wild honey")
  enter(tab, "Lens", "32")
  expect reasons(tab) == "Its label is behind Pu'er brick. Its label is out of frame on Tall."
}

test "a height is typed in centimeters, and one that's out of range is refused" {
  tab = open_tab("/")
  enter(tab, "Camera height", "20.5")
  expect headline(tab) == "Jasmine tea passes"
  enter(tab, "Camera height", "900")
  expect tab.is_visible("Camera height has to be from 5 to 150 cm.")
  expect tab.value("Camera height") == "20.5"
}

test "with a very long lens, the page says that there's no clear spot" {
  tab = open_tab("/")
  tab.type("Tilt down slider", "70")
  tab.type("Lens slider", "120")
  expect tab.is_visible("No clear spot was found. Try a riser, or move the camera.")
}

test "a smaller table says what it has pushed aside, and Undo puts that back" {
  tab = open_tab("/")
  enter(tab, "Table depth", "47")
  expect tab.is_visible(
    "Mooncakes, Pu'er brick and Tall riser had to move or come off to make room. Check each turn."
  )
  tab.click("Undo")
  expect drawn_at(tab, "Tall riser") == (400, 350)
}

test "the side view has the camera where it's set, and a product up on its riser" {
  tab = open_tab("/")
  enter(tab, "Distance", "55")
  expect tab.count(css(`.rig g[transform^="translate(-550 -360) rotate(20)"]`)) == 1
  box = ["x", "y", "width", "height"].filter_map(
    it => tab.attribute(css(".thing.tone-crimson"), it)
  )
  expect box == ["380", "-270", "60", "150"]
}

test "a phone that crops the label says so on its own badge, and the sheet counts the turn" {
  tab = open_tab("/")
  tab.click("Turn 2: Mooncakes")

  // There the tall phone shows 216 mm to the right of the middle, and the others 263.
  enter(tab, "From left", "58")
  enter(tab, "From front", "22")
  expect tab.texts(css("figcaption .badge")) == ["Out of frame", "Passes", "Passes"]
  tab.click("Run sheet")
  expect tab.texts(css(".tally")) == ["1 of 4 turns passes. Look again at turns 1, 2 and 3."]
}
