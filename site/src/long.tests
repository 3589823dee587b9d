// Changes of size in shows of a hundred products and a hundred turns.
import codec
import json
import sha256
import test_tabs { css }
import ./helpers { enter, open_plan, saved_plan }
import ./rules/arranging
import ./rules/plan { Plan }
import ./rules/samples
import ./rules/stage { Spot, Table }

with test_tabs

fn long_table() -> Plan {
  Plan { ..samples.bare_table(), table: Table { width: 2400, depth: 1200 } }
}

// Every product is at the size that it comes in.
fn arranged_show() -> Plan {
  var plan = long_table()
  for number in 1..=100 {
    _ = plan.add_item(0, samples.product("Product {number}", :jade, 100, 70, 140))
  }

  for id in 2..=100 { plan.add_turn(id) }
  arranging.arranged(plan)
}

test "a narrower table makes room in a hundred arranged turns" {
  set_time_limit(120s)
  tab = open_plan(arranged_show())
  enter(tab, "Table width", "200")
  expect tab.texts(css(".toast > span"))[0]
    .ends_with("Product 98 and Product 100 had to move or come off to make room. Check each turn.")

  // These are the layouts that the page gave when it tried every snug spot.
  turns = json.encode(saved_plan(tab).turns)
  expect codec.hex(sha256.sha256(turns))
    == "782b5ec7b6f3866b1c7d3ec69b3da4238c43ea042a664cf4f6be2c54a3d76ebb"
}
