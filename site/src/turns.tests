import test_tabs { BrowserTab, css, open_tab }
import ./helpers { drag, drawn_at, enter, headline, open_plan }
import ./rules/samples { low_riser, tall_riser }

with test_tabs

fn moves(tab: BrowserTab) -> List<Text> { tab.texts(css(".changeover li")) }

test "each turn lists its moves, by tape mark" {
  tab = open_tab("/")
  expect moves(tab) == [
    "Put Tall riser at E.",
    "Put Low riser at F.",
    "Put Jasmine tea at A.",
    "Put Mooncakes at B on Tall riser.",
    "Put Wild honey at C on Low riser.",
    "Put Pu'er brick at D.",
  ]
  tab.click("Turn 2: Mooncakes")
  expect moves(tab) == ["Move Jasmine tea from A to G."]
  tab.click("Turn 4: Pu'er brick")
  expect moves(tab)
    == ["Take Mooncakes off the table.", "Move Pu'er brick from H to B on Tall riser."]
  expect tab.texts(css(".turn small")) == ["6 moves", "1 move", "1 move", "2 moves"]
}

test "dragging a product back to its old mark drops the move, and adds one to the next turn" {
  tab = open_tab("/")
  tab.click("Turn 2: Mooncakes")
  drag(tab, (170, 290), (334, 147))
  expect moves(tab) == [] and tab.is_visible("Nothing moves.")
  expect tab.texts(css(".turn small")) == ["6 moves", "0 moves", "2 moves", "2 moves"]
}

test "a product rides along on its riser, and comes down when the riser goes" {
  tab = open_tab("/")
  tab.click("Turn 2: Mooncakes")
  tab.press_in("Low riser on the table", "down")
  expect moves(tab) == [
    "Move Low riser from F to H.",
    "Move Jasmine tea from A to G.",
    "Wild honey rides along on Low riser.",
  ]
  tab.click("Take off")
  expect moves(tab) == [
    "Take Low riser off the table.",
    "Move Jasmine tea from A to G.",
    "Move Wild honey from C to H.",
  ]
}

test "a product that stays still while its riser slides isn't a move" {
  tab = open_tab("/")
  tab.click("Turn 2: Mooncakes")
  tab.press_in("Low riser on the table", "down")
  tab.press_in("Wild honey on the table", "up")
  expect moves(tab)
    == ["Move Low riser from F to I. Leave Wild honey in place.", "Move Jasmine tea from A to G."]
}

test "a new turn brings its product to where the last one stood" {
  tab = open_tab("/")
  tab.click("Add a turn")
  tab.click("Feature Wild honey")
  expect headline(tab) == "Wild honey passes" and tab.is_visible("From turn 4 to turn 5")
  expect moves(tab)
    == ["Move Wild honey from C to B on Tall riser.", "Move Pu'er brick from B to C on Low riser."]
}

test "removing a turn joins the moves on either side of it" {
  tab = open_tab("/")
  tab.click("Turn 2: Mooncakes")
  tab.click("Remove turn 2")
  tab.click("Turn 2: Wild honey")
  expect moves(tab) == ["Move Jasmine tea from A to G.", "Move Pu'er brick from D to H."]
  tab.click("Remove turn 2")
  tab.click("Remove turn 1")
  expect tab.texts(css(".turn b")) == ["Pu'er brick"] and not tab.is_visible("Remove turn 1")
}

test "reordering the turns keeps each one's table, and works out the moves again" {
  tab = open_tab("/")
  tab.press_in("Move Jasmine tea", "space")
  tab.press("down")
  tab.press("space")
  expect tab.texts(css(".turn b")) == ["Mooncakes", "Jasmine tea", "Wild honey", "Pu'er brick"]
  expect drawn_at(tab, "Jasmine tea") == (330, 110)
  expect moves(tab) == ["Move Jasmine tea from A to G."]
}

test "a double click on a turn's Remove takes one turn, on a narrow screen too" {
  tab = open_tab("/")
  tab.resize(390, 800)
  tab.double_click("Remove turn 1")
  expect tab.texts(css(".turn b")) == ["Mooncakes", "Wild honey", "Pu'er brick"]
}

// The numbered moves, after any line that's above them. The printout has to say the same.
fn orders(tab: BrowserTab, turn: Int) -> List<Text> {
  shown = tab.texts(css(".changeover :is(.lift, li)"))
  tab.click("Run sheet")
  tab.set_printing(true)
  expect tab.texts(css("[aria-label=\"Turn {turn}\"] :is(.lift, li)")) == shown
  tab.set_printing(false)
  tab.click(test_tabs.role(:tab, "Table"))
  shown
}

test "a mark is cleared before another thing is sent to it" {
  tab = open_tab("/")
  tab.click("Turn 3: Wild honey")
  tab.click("Pick Jasmine tea")
  enter(tab, "From front", "38")
  enter(tab, "From left", "19")
  expect orders(tab, 3) == ["Move Pu'er brick from D to H.", "Move Jasmine tea from G to D."]
}

test "in a swap, one of the two is lifted first, and is set down last" {
  tab = open_tab("/")
  tab.click("Add a turn")
  tab.click("Feature Wild honey")
  expect orders(tab, 5) == [
    "First lift Pu'er brick clear.",
    "Move Wild honey from C to B on Tall riser.",
    "Move Pu'er brick from B to C on Low riser.",
  ]
  expect moves(tab).size == 2 and tab.texts(css(".turn small"))[4] == "2 moves"
}

test "a product leaves a riser before that comes off, and is only lifted if it needs the same spot" {
  tab = open_tab("/")
  tab.click("Turn 4: Pu'er brick")
  tab.press_in("Low riser on the table", "delete")
  expect orders(tab, 4) == [
    "First lift Wild honey clear.",
    "Take Mooncakes off the table.",
    "Take Low riser off the table.",
    "Move Wild honey from C to I.",
    "Move Pu'er brick from H to B on Tall riser.",
  ]
  tab.click("Pick Wild honey")
  enter(tab, "From front", "5")
  expect orders(tab, 4) == [
    "Take Mooncakes off the table.",
    "Move Wild honey from C to I.",
    "Take Low riser off the table.",
    "Move Pu'er brick from H to B on Tall riser.",
  ]
}

fn put(tab: BrowserTab, name: Str, from_left: Str, from_front: Str) {
  tab.click("Pick {name}")
  enter(tab, "From front", from_front)
  enter(tab, "From left", from_left)
}

test "a product is held while another riser takes the place of its own" {
  tab = open_tab("/")
  tab.click("Pick Low riser")
  enter(tab, "Height", "12")
  tab.click("Turn 2: Mooncakes")
  tab.press_in("Wild honey on the table", "delete")
  put(tab, "Low riser", "60", "35")
  tab.press_in("Tall riser on the table", "delete")
  put(tab, "Low riser", "40", "35")
  expect drawn_at(tab, "Mooncakes") == (400, 380)
  expect orders(tab, 2) == [
    "Take Wild honey off the table.",
    "Take Tall riser off the table. Hold Mooncakes in place until Low riser is under it.",
    "Move Low riser from F to E.",
    "Move Jasmine tea from A to G.",
  ]
  tab.click("Turn 3: Wild honey")
  expect orders(tab, 3)[0]
    == "Move Low riser from E to F. Hold Mooncakes in place until Tall riser is under it."
}

test "a product is only left in place while its riser slides beneath it" {
  tab = open_tab("/")
  tab.click("Turn 2: Mooncakes")
  put(tab, "Tall riser", "38", "35")
  put(tab, "Mooncakes", "40", "38")
  expect orders(tab, 2)[0] == "Move Tall riser from E to I. Leave Mooncakes in place."
}

test "when two risers trade places under their products, each product is held" {
  var plan = samples.tea_shop()
  plan.items[low_riser].size.height = 120
  (plan.turns[1].spots[tall_riser], plan.turns[1].spots[low_riser]) =
    (plan.turns[0].spots[low_riser], plan.turns[0].spots[tall_riser])
  tab = open_plan(plan)
  tab.click("Turn 2: Mooncakes")
  expect orders(tab, 2) == [
    "First lift Low riser clear. Hold Wild honey in place until Tall riser is under it.",
    "Move Tall riser from E to F. Hold Mooncakes in place until Low riser is under it.",
    "Move Low riser from F to E.",
    "Move Jasmine tea from A to G.",
  ]
}
