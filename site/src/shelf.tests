import test_tabs { BrowserTab, css, open_tab }
import ./helpers { drag, drawn_at, enter, headline, reasons }

with test_tabs

test "a taller riser lifts its product's label over the thing in front" {
  tab = open_tab("/")
  tab.click("Turn 3: Wild honey")
  tab.click("Pick Low riser")

  // The line over the brick's back edge reaches the honey 150.97 mm up, and its label is 20 up.
  enter(tab, "Height", "13")
  expect reasons(tab) == "Its label is behind Pu'er brick."
  enter(tab, "Height", "13.1")
  expect headline(tab) == "Wild honey passes"
}

test "a label that's higher on its box clears the comments, and it can't leave the box" {
  tab = open_tab("/")
  enter(tab, "Above base", "9.1")
  expect tab.is_visible("Above base has to be from 0 to 9 cm.") and tab.value("Above base") == "3"
  enter(tab, "Height", "20")
  enter(tab, "Above base", "13")
  expect headline(tab) == "Jasmine tea passes"
  enter(tab, "Height", "5")
  expect (tab.value("Label height"), tab.value("Above base")) == ("5", "0")
}

test "a new product lands on a free spot in this turn, and is off in the others" {
  tab = open_tab("/")
  tab.click("Add a product")
  expect drawn_at(tab, "Product 1") == (400, 240)
  tab.click("Add a product")
  enter(tab, "Name", "  龙井茶 ")
  expect tab.is_visible("Pick 龙井茶") and drawn_at(tab, "龙井茶") != (400, 240)
  enter(tab, "Name", " ")
  expect tab.value("Name") == "龙井茶"
  enter(tab, "Name", "Mooncakes")
  expect tab.is_visible("Something else is already called Mooncakes.")
  expect tab.value("Name") == "龙井茶"
  tab.click("Turn 2: Mooncakes")
  tab.click("Pick 龙井茶")
  tab.click("Put on the table")
  expect drawn_at(tab, "龙井茶") == (400, 240)
}

test "a measurement that's half typed goes to its own item when another is picked" {
  tab = open_tab("/")
  tab.type("Width", "12")
  tab.click("Pick Mooncakes")
  expect tab.value("Width") == "15"
  tab.click("Pick Jasmine tea")
  expect tab.value("Width") == "12"
}

test "a measurement that's half typed is kept when a drag begins" {
  tab = open_tab("/")
  tab.type("Width", "12")
  drag(tab, (190, 400), (140, 400))
  expect tab.value("Width") == "11" and drawn_at(tab, "Pu'er brick") == (140, 380)
  tab.click("Pick Jasmine tea")
  expect tab.value("Width") == "12"
}

test "keeping a product in place for every turn skips the turns where that spot is taken" {
  tab = open_tab("/")
  enter(tab, "From left", "53")
  enter(tab, "From front", "15")
  tab.click("Keep here in every turn")
  expect tab.is_visible("That spot is taken in turn 3, so nothing changed there.")
  tab.click("Turn 3: Wild honey")
  expect drawn_at(tab, "Jasmine tea") == (170, 250)
  tab.click("Turn 4: Pu'er brick")
  expect drawn_at(tab, "Jasmine tea") == (530, 150)
}

test "a product that's too large for the table stays off it" {
  tab = open_tab("/")
  enter(tab, "Depth", "60")
  expect reasons(tab) == "It's off the table in its own turn."
  tab.click("Put on the table")
  expect tab.is_visible("There's no room for it on the table.")
}

test "deleting a product takes its turn too, until Undo" {
  tab = open_tab("/")
  tab.click("Delete Jasmine tea")
  expect tab.texts(css(".turn b")) == ["Mooncakes", "Wild honey", "Pu'er brick"]
  tab.click("Undo")
  expect headline(tab) == "Jasmine tea doesn't pass"
}

test "a long new name doesn't move the button that's clicked next" {
  tab = open_tab("/")
  before = tab.bounding_boxes(css(".swatches, .rig"))
  enter(tab, "Name", "First flush jasmine pearls from Fuzhou")
  expect tab.bounding_boxes(css(".swatches, .rig")) == before
}

test "each measurement goes to its own field, and is saved" {
  tab = open_tab("/")
  fields = ["Width", "Depth", "Height", "Label width", "Label height", "Above base"]
  typed: List<Text> = ["11", "8", "17", "5.5", "4", "2"]
  for at, field in fields { enter(tab, field, typed[at]) }
  tab.reload()
  expect fields.map(field => tab.value(field)) == typed
}

test "a name that would read like another on the printout is refused, or skipped" {
  tab = open_tab("/")
  tab.click("Pick Low riser")
  for name in ["TALL RISER", "Table"] {
    enter(tab, "Name", name)
    expect tab.is_visible("Something else is already called {name}.")
  }

  enter(tab, "Name", "Tall  riser")
  expect tab.value("Name") == "Low riser"
  enter(tab, "Name", "LOW RISER")
  expect tab.is_visible("Pick LOW RISER")
  enter(tab, "Name", "riser 1")
  tab.click("Add a riser")
  expect tab.value("Name") == "Riser 2"
}

test "a product that's kept in place for every turn drops out of the later move lists" {
  tab = open_tab("/")
  tab.press_in("Jasmine tea on the table", "right")
  tab.click("Keep here in every turn")
  expect tab.is_visible("Jasmine tea is here in every turn.")
  expect tab.texts(css(".turn small")) == ["6 moves", "0 moves", "1 move", "2 moves"]
  tab.click("Turn 4: Pu'er brick")
  expect drawn_at(tab, "Jasmine tea") == (340, 110)
}

test "a riser doesn't go under a product that its own load would run into" {
  tab = open_tab("/")
  tab.click("Pick Tall riser")
  enter(tab, "From front", "10")
  expect drawn_at(tab, "Tall riser") == (475, 100) and drawn_at(tab, "Mooncakes") == (475, 130)
  expect drawn_at(tab, "Jasmine tea") == (330, 110)
  expect tab.texts(css(".moves li")).has("Put Jasmine tea at A.")
}

fn color(tab: BrowserTab) -> Text { tab.name_of(css(`.swatches [aria-pressed="true"]`)) }

test "a new product takes the first of the least used colors, and a swatch changes it" {
  tab = open_tab("/")
  tab.click("Add a product")
  expect color(tab) == "rose"
  tab.click("Add a product")
  expect color(tab) == "teal"
  tab.click("plum")
  expect color(tab) == "plum"
  tab.click("Add a product")
  expect color(tab) == "teal"
}
