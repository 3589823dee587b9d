// Changes of size in shows of a hundred products and a hundred turns. test/sizes_are_quick.sh
// plays these on the built page, and times them.
import codec
import json
import random
import sha256
import test_tabs
import ./helpers { enter, notice_texts, open_plan, saved_plan }
import ./rules/arranging
import ./rules/plan { Plan, Turn }
import ./rules/samples
import ./rules/stage { Piece, Spot, Stage, Table }

with test_tabs

fn long_table() -> Plan {
  Plan { ..samples.bare_table(), table: Table { width: 2400, depth: 1200 } }
}

// Every product is at the size that it comes in.
fn arranged_show() -> Plan {
  var plan = long_table()
  for number in 1..=100 {
    _ = plan.add_item(0, samples.product("Product {number}", :jade, 100, 70, 140))
  }

  for id in 2..=100 { plan.add_turn(id) }
  arranging.arranged(plan)
}

test "a narrower table makes room in a hundred arranged turns" {
  set_time_limit(120s)
  tab = open_plan(arranged_show())
  enter(tab, "Table width", "200")
  expect notice_texts(tab)[0]
    .ends_with("Product 98 and Product 100 had to move or come off to make room. Check each turn.")

  // These are the layouts that the page gave when it tried every snug spot.
  turns = json.encode(saved_plan(tab).turns)
  expect codec.hex(sha256.sha256(turns))
    == "782b5ec7b6f3866b1c7d3ec69b3da4238c43ea042a664cf4f6be2c54a3d76ebb"
}

// Risers and products of many sizes, which stand somewhere else in every turn. About half of the
// products are small enough to crowd onto the large riser.
fn scattered_show() -> Plan {
  var rng = random.new(1), plan = long_table()
  plan.items[101] = samples.riser("Large riser", 600, 600, 80)
  for id in 102..=106 {
    plan.items[id] = samples.riser("Riser {id}", 150 + rng.below(150), 180, 80)
  }

  for id in 1..=100 {
    most = if id % 2 == 0 { 30 } else { 130 }
    (width, depth) = (20 + rng.below(most), 20 + rng.below(most))
    plan.items[id] = samples.product("Product {id}", :jade, width, depth, 60 + rng.below(200))
  }

  plan.turns = List.filled_by(100, at => Turn { id: at + 1, featured: at + 1, spots: Map() })
  for turn in 0..100 { plan.set_stage(turn, scattered(plan, edit rng)) }
  plan
}

fn scattered(plan: Plan, edit rng: random.Rng) -> Stage {
  var stage = Stage(plan.table)
  for id, item in plan.items {
    while not stage.pieces.has(id) {
      spot = if id % 2 == 0 and not item.is_riser() {
        riser = stage.pieces[101]
        Spot { x: riser.left() + rng.below(600), y: riser.front() + rng.below(600) }
      } else {
        Spot { x: rng.below(2400), y: rng.below(1200) }
      }

      _ = stage.add(id, Piece { item, spot })
    }
  }

  stage
}

test "every kind of size can be changed in a hundred turns that are all different" {
  set_time_limit(360s)
  plan = scattered_show()
  changes = [
    ("Product 1", "Table width", "100"),
    ("Product 1", "Table width", "30"),
    ("Product 1", "Table depth", "60"),
    ("Product 2", "Width", "60"),
    ("Large riser", "Depth", "15"),
  ]
  for (item, field, size) in changes {
    tab = open_plan(plan)
    tab.click("Pick {item}")
    enter(tab, field, size)
    expect notice_texts(tab).any(notice => notice.contains("to make room"))
    tab.close()
  }
}
