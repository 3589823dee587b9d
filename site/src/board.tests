import test_tabs { css, open_blank_tab, open_tab }
import ./helpers { begin_drag, drag, drawn_at, enter, headline, point_on_table }

with test_tabs

test "dragging a product out of the comments makes it pass, in that turn alone" {
  tab = open_tab("/")
  begin_drag(tab, (340, 150), (340, 290))
  expect headline(tab) == "Jasmine tea passes"
  tab.pointer_up()
  tab.reload()
  expect drawn_at(tab, "Jasmine tea") == (330, 250) and headline(tab) == "Jasmine tea passes"
  tab.click("Turn 2: Mooncakes")
  expect drawn_at(tab, "Jasmine tea") == (170, 250)
}

test "a riser that's dragged carries its product" {
  tab = open_tab("/")
  drag(tab, (675, 420), (725, 220))
  expect drawn_at(tab, "Low riser") == (650, 100) and drawn_at(tab, "Wild honey") == (650, 120)
}

test "a product stops at the table's edge and at another product" {
  tab = open_tab("/")
  drag(tab, (330, 150), (-20, -20))
  expect drawn_at(tab, "Jasmine tea") == (45, 0)
  drag(tab, (45, 40), (190, 350))
  expect drawn_at(tab, "Jasmine tea") == (190, 290)
}

test "a product that's dropped near a tape mark goes onto it" {
  tab = open_tab("/")
  drag(tab, (330, 150), (176, 284))
  expect drawn_at(tab, "Jasmine tea") == (170, 250)
}

test "a whole drag is one step to undo, and a click is none" {
  tab = open_tab("/")
  drag(tab, (330, 150), (331, 151))
  expect tab.is_disabled("Undo")
  begin_drag(tab, (330, 150), (400, 150))
  point_on_table(tab, 450, 100)
  tab.pointer_up()
  tab.click("Turn 3: Wild honey")
  tab.click("Undo")
  expect drawn_at(tab, "Jasmine tea") == (330, 110) and tab.is_disabled("Undo")
  tab.press("ctrl+shift+z")
  tab.click("Turn 1: Jasmine tea")
  expect drawn_at(tab, "Jasmine tea") == (450, 60)
}

test "Escape puts back what's being dragged" {
  tab = open_tab("/")
  begin_drag(tab, (330, 150), (450, 100))
  tab.press("escape")
  point_on_table(tab, 460, 100)
  tab.pointer_up()
  expect drawn_at(tab, "Jasmine tea") == (330, 110) and tab.is_disabled("Undo")
}

test "leaving the screen in the middle of a drag drops it, and the next drag works" {
  tab = open_tab("/")
  begin_drag(tab, (330, 150), (450, 100))
  tab.press_in("Table", "right")
  tab.pointer_up()
  tab.click("Table")
  expect drawn_at(tab, "Jasmine tea") == (330, 110)
  drag(tab, (330, 150), (430, 150))
  expect drawn_at(tab, "Jasmine tea") == (430, 110)
}

test "a second finger doesn't disturb a drag, and an interrupted touch changes nothing" {
  tab = open_blank_tab()
  tab.add_touch_screen()
  tab.visit("/")
  tab.finger_down(css(".board"), 330, 400)
  tab.finger_move(css(".board"), 430, 400)
  tab.finger_down(css(".board"), 190, 150, finger: 2)
  tab.finger_move(css(".board"), 100, 150, finger: 2)
  tab.finger_up(finger: 2)
  expect drawn_at(tab, "Jasmine tea") == (430, 110) and drawn_at(tab, "Pu'er brick") == (190, 380)
  tab.cancel_touch()
  expect drawn_at(tab, "Jasmine tea") == (330, 110) and tab.is_disabled("Undo")
}

test "the keys move a product, hop it onto a riser and take it off" {
  tab = open_tab("/")
  tab.click("Turn 4: Pu'er brick")
  tab.press_in("Pu'er brick on the table", "left")
  expect drawn_at(tab, "Pu'er brick") == (390, 380)
  tab.press("shift+down")
  expect drawn_at(tab, "Pu'er brick") == (390, 280)
  tab.press("shift+up")
  expect drawn_at(tab, "Pu'er brick") == (390, 380)
  tab.press("delete")
  expect tab.texts(css(".verdict p")) == ["It's off the table in its own turn."]
}

test "a change in another tab shows here, ends a drag and can't be undone from here" {
  set_time_limit(120s)
  (first, second) = (open_tab("/"), open_tab("/"))
  drag(first, (330, 150), (430, 150))
  begin_drag(first, (430, 150), (530, 150))
  second.press_in("Pu'er brick on the table", "shift+left")
  point_on_table(first, 540, 150)
  first.pointer_up()
  expect drawn_at(first, "Jasmine tea") == (430, 110)
    and drawn_at(first, "Pu'er brick") == (140, 380)
  expect first.is_disabled("Undo")
}

test "the table shows its tape marks, the featured product and where things have come from" {
  tab = open_tab("/")
  expect tab.count(css(`[aria-label="Jasmine tea on the table"] .star:not(.passing)`)) == 1

  // The drawing's y is measured from the back. Marks B and C are on risers, and G is on the table.
  for (letter, place) in [("B", "400 170"), ("C", "600 230"), ("G", "170 300")] {
    expect tab.texts(css(".tape[transform^=\"translate({place})\"] text")) == [letter]
  }

  tab.click("Turn 3: Wild honey")
  ends = ["x1", "y1", "x2", "y2"].filter_map(end => tab.attribute(css(".ghost-piece line"), end))
  expect ends == ["190", "150", "530", "350"]
  tab.click("Turn 2: Mooncakes")
  expect tab.count(css(`[aria-label="Mooncakes on the table"] .star.passing`)) == 1
  expect tab.count(css(".star")) == 1
}

// A star is on its product's back right corner, and is about 3 cm across.
test "the outer part of a star drags its product, and not the riser under it" {
  tab = open_tab("/")
  tab.click("Turn 2: Mooncakes")
  drag(tab, (481, 446), (481, 476))
  expect drawn_at(tab, "Mooncakes") == (400, 410) and drawn_at(tab, "Tall riser") == (400, 350)
}

test "the outer part of a star drags its product over the bare table" {
  tab = open_tab("/")
  drag(tab, (381, 206), (381, 236))
  expect drawn_at(tab, "Jasmine tea") == (330, 140)
}

test "a product that's dragged where no mark is near keeps to half centimeters" {
  tab = open_tab("/")
  drag(tab, (330, 150), (394, 150))
  expect drawn_at(tab, "Jasmine tea") == (395, 110)
}

test "tape that a product stands over isn't drawn on the table, but is still on the sheet" {
  tab = open_tab("/")
  expect tab.texts(css(".board .tape text")).join("") == "ABCDEFGH"
  enter(tab, "From left", "17")
  enter(tab, "From front", "22")
  expect tab.texts(css(".board .tape text")).join("") == "ABCDEFH"
  tab.click("Run sheet")
  expect tab.texts(css(".mark-map .tape text")).has("G") and tab.texts(css(".tags b")).has("G")
}
