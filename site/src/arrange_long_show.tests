// Arranging thirty products in thirty turns. `stet profile` on this file times each step.
import test_tabs { css }
import ./helpers { notice_texts, open_plan, skipping }
import ./rules/camera { Camera }
import ./rules/phones { Overlay }
import ./rules/plan { Plan, Turn }
import ./rules/samples
import ./rules/screen { Area }
import ./rules/stage { Spot, Table }

with test_tabs

fn thirty_turns() -> Plan {
  var plan = Plan { ..samples.bare_table(), table: Table { width: 1800, depth: 750 } }
  for index in 0..3 {
    id = plan.add_item(0, samples.riser("Riser {index}", 180, 140, 60 + 30 * index))
    expect plan.put(0, id, Spot { x: 650 + 250 * index, y: 500 })
  }

  for index in 0..30 {
    (width, depth, height) = (30 + index * 37 % 170, 30 + index * 23 % 70, 60 + index * 53 % 200)
    id = plan.add_item(0, samples.product("Box {index}", :jade, width, depth, height))
    if index > 0 {
      plan.turns.push(Turn { id: index + 1, featured: id, spots: Map() })
    }
  }

  for turn in 1..30 { plan.set_stage(turn, plan.stage(0)) }
  plan
}

test "thirty turns are all made safe" {
  set_time_limit(120s)
  tab = open_plan(Plan { ..thirty_turns(), room_to_spare: 30 })
  tab.click("Arrange the show")
  expect notice_texts(tab) == ["30 of 30 turns pass."]
}

test "of thirty turns, all but the first and the last can be skipped" {
  set_time_limit(120s)
  tab = open_plan(skipping(thirty_turns(), List.filled_by(27, at => at + 3)))
  tab.click("Turn 2: Box 1")
  tab.click("Skip this turn")
  tab.click("Arrange the show")
  expect notice_texts(tab) == ["2 of 2 turns pass."]
  tab.click("Run sheet")
  expect tab.count(css(".turn-card")) == 2 and tab.count(css(`[aria-label="Turn 30"] li`)) == 2
  expect tab.texts(css(".skips"))[0].split(';').list().size == 28
}

test "the slowest search, where every spot is in frame and fails only at the last overlay" {
  set_time_limit(240s)
  var plan = thirty_turns()
  plan.camera = Camera { height: 900, distance: 1500, tilt: 20, lens: 13 }
  whole_screen = Area { left: 0, top: 0, right: 1000, bottom: 1000 }
  plan.phones[2].overlays.push(Overlay { kind: :comments, area: whole_screen })
  tab = open_plan(plan)
  tab.click("Arrange the show")
  expect notice_texts(tab)[0].starts_with("0 of 30 turns pass.")
}
