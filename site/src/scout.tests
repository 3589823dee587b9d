import test_tabs { css, open_tab }
import ./helpers { drawn_at, enter, headline, open_plan }
import ./rules/samples
import ./rules/stage { Spot }

with test_tabs

test "the button mends each of the sample's faults, and moves nothing else" {
  tab = open_tab("/")
  tab.click("Move to a clear spot")
  expect headline(tab) == "Jasmine tea passes" and not tab.is_visible("Move to a clear spot")
  expect drawn_at(tab, "Pu'er brick") == (190, 380)
  tab.click("Turn 3: Wild honey")
  tab.click("Move to a clear spot")
  expect tab.texts(css(".turn .badge")) == ["Passes", "Passes", "Passes", "Passes"]
}

test "the dots leave out the comments and other products, and include a free riser" {
  tab = open_tab("/")
  tab.click("Turn 4: Pu'er brick")
  dots = tab.attribute(css(".clear-spots"), "d") else ""

  // The drawing's y is measured from the back of the table.
  expect dots.contains("M400 170h0") and dots.contains("M400 290h0")
  expect not dots.contains("M340 450h0") and not dots.contains("M600 230h0")
}

test "a featured product that's off the table is brought back" {
  tab = open_tab("/")
  tab.press_in("Jasmine tea on the table", "delete")
  tab.click("Move to a clear spot")
  expect headline(tab) == "Jasmine tea passes"
}

test "a tight turn is offered the nearest safe dot" {
  tab = open_tab("/")
  enter(tab, "From left", "32")
  enter(tab, "From front", "24")
  expect tab.is_visible("It's tight, with less than 1 cm to spare.")
  tab.click("Move to a clear spot")
  expect drawn_at(tab, "Jasmine tea") == (320, 260)
  expect tab.count(css(".tight")) == 0 and not tab.is_visible("Move to a clear spot")
}

test "if no dot is safe, the nearest is taken, and no other is offered" {
  var plan = samples.bare_table()
  plan.table.depth = 320
  plan.room_to_spare = 30
  id = plan.add_item(0, samples.product("Gift set", :rose, 280, 60, 150))
  expect plan.put(0, id, Spot { x: 400, y: 0 })
  tab = open_plan(plan)
  tab.click("Move to a clear spot")
  expect (tab.value("From left"), tab.value("From front")) == ("40", "24")
  expect tab.texts(css(".turn .badge")) == ["Passes", "Tight"]
  expect tab.count(css(".verdict :is(button, .no-spot)")) == 0
}
