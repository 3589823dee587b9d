// Whatever part of a thing is drawn under the pointer, that thing is what's dragged.
import test_tabs { BrowserTab, css }
import ./helpers { open_plan, saved_plan }
import ./rules/plan { Plan }
import ./rules/samples { brick, cakes, tall_riser, tea }
import ./rules/stage { Spot }

with test_tabs

type Pointer = mouse | finger

// Drags 3 cm toward the back from a point of the table, and returns the things that moved. The plan
// is then put back.
fn moved_by_drag(tab: BrowserTab, plan: Plan, pointer: Pointer, x: F64, y: F64) -> List<Int> {
  (board, from_back) = (css(".board"), F64(plan.table.depth) - y)
  match pointer {
    :mouse => {
      tab.point_at(board, x, from_back)
      tab.pointer_down()
      tab.point_at(board, x, from_back - 30.0)
      tab.pointer_up()
    }
    :finger => {
      tab.finger_down(board, x, from_back)
      tab.finger_move(board, x, from_back - 30.0)
      tab.finger_up()
    }
  }

  after = saved_plan(tab).turns[0].spots
  if tab.is_enabled("Undo") { tab.click("Undo") }
  plan.items.keys().filter(id => after.get(id) != plan.turns[0].spots.get(id))
}

// The sample's first turn, with a star that's over the table, a riser or another product.
fn starring(under_star: Str) -> (Plan, Int) {
  var plan = samples.tea_shop()
  featured = if under_star == "riser" { cakes } else { tea }
  plan.turns[0].featured = featured
  if under_star == "product" { expect plan.put(0, brick, Spot { x: 430, y: 180 }) }
  (plan, featured)
}

test "a drag from anywhere on the star moves the featured product alone" {
  set_time_limit(360s)
  pointer = each(Pointer.mouse, Pointer.finger)
  (plan, featured) = starring(each("table", "riser", "product"))
  piece = plan.stage(0).pieces[featured]
  tab = open_plan(plan)

  // The star reaches 16 mm from the corner.
  for (dx, dy) in [(0, 0), (14, 0), (10, 10), (0, 14), (-10, 10), (10, -10), (-10, -10)] {
    (x, y) = (F64(piece.right() + dx), F64(piece.back() + dy))
    expect moved_by_drag(tab, plan, pointer, x, y) == [featured]
  }
}

test "just beyond the star, a drag moves whatever is there" {
  set_time_limit(360s)
  pointer = each(Pointer.mouse, Pointer.finger)
  cases: List<(Str, List<Int>)> = [
    ("table", []),
    ("riser", [cakes, tall_riser]),
    ("product", [brick]),
  ]
  (under_star, expected) = cases[each(0..3)]
  (plan, featured) = starring(under_star)
  piece = plan.stage(0).pieces[featured]
  (x, y) = (F64(piece.right() + 14), F64(piece.back() + 14))
  expect moved_by_drag(open_plan(plan), plan, pointer, x, y) == expected
}

test "the picked product's outline drags it too, and not its riser" {
  (plan, _) = starring("riser")
  tab = open_plan(plan)

  // The outline is drawn about 2 mm beyond the box, whose left edge is at 325.
  expect moved_by_drag(tab, plan, :mouse, 324.2, 410.0) == [cakes]
}
