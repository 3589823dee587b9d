// A new size applies to every turn, and mustn't part a product from its riser without need.
import test_tabs { BrowserTab, css, open_tab }
import ./helpers { enter, notice_texts, saved_plan }
import ./rules/items { Id }
import ./rules/samples { brick, cakes, honey, low_riser, tall_riser }
import ./rules/stage { Spot }

with test_tabs

// An item's spot and its height above the table, in each turn that has it.
fn places(tab: BrowserTab, id: Id) -> List<(Int, Int, Int)> {
  plan = saved_plan(tab)
  List
    .filled_by(plan.turns.size, turn => plan.stage(turn))
    .filter_map(
      stage => stage.pieces.get(id).map(it => (it.spot.x, it.spot.y, stage.elevation(it)))
    )
}

test "a riser that a narrower table pushes aside takes its product along, and lifts no other" {
  tab = open_tab("/")
  enter(tab, "Table width", "65")
  var expected = samples.tea_shop()
  expected.table.width = 650
  for edit turn in expected.turns {
    turn.spots[low_riser] = Spot { x: 560, y: 220 }
    turn.spots[honey] = Spot { x: 560, y: 240 }
  }

  expect places(tab, honey) == List.filled(4, (560, 240, 60))
  expect places(tab, brick)[2] == (530, 180, 0) and saved_plan(tab) == expected
  expect notice_texts(tab)
    == ["Wild honey and Low riser had to move or come off to make room. Check each turn."]
  tab.click("Undo")
  expect saved_plan(tab) == samples.tea_shop() and tab.is_disabled("Undo")
}

test "a product that outgrows its place on a riser goes to the nearest one there" {
  tab = open_tab("/")
  tab.click("Pick Mooncakes")
  enter(tab, "Depth", "11")
  expect places(tab, tall_riser) == List.filled(4, (400, 350, 0))
  expect places(tab, cakes) == List.filled(3, (400, 370, 120))
  expect tab.texts(css(".turn small"))[3] == "2 moves"
}

test "a product that outgrows its riser comes down, and the riser stays" {
  tab = open_tab("/")
  tab.click("Pick Mooncakes")
  enter(tab, "Width", "21")
  expect places(tab, tall_riser) == List.filled(4, (400, 350, 0))
  expect places(tab, cakes) == List.filled(3, (400, 290, 0))
  expect tab.is_visible("Mooncakes had to move or come off to make room. Check each turn.")
}
