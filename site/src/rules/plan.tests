import json
import ./helpers { at, cube, riser }
import ./items { Dimensions, Label }
import ./samples { bare_table, brick, cakes, honey, tall_riser, tea, tea_shop }

// Two cubes, of which the first is featured.
fn pair() -> Plan {
  var plan = bare_table()
  for spot in [at(400, 100), at(100, 400)] { _ = plan.put(0, plan.add_item(0, cube()), spot) }
  plan
}

test "the first product is featured, and a riser never is" {
  var plan = bare_table()
  _ = plan.add_item(0, riser())
  expect plan.turns[0].featured is none
  first = plan.add_item(0, cube())
  _ = plan.add_item(0, cube())
  expect plan.turns[0].featured == first and plan.turns[0].spots.size == 3
}

test "in a new turn, its product trades places with the one before" {
  var plan = pair()
  plan.add_turn(2)
  expect (plan.turns[1].spots[1], plan.turns[1].spots[2]) == (at(100, 400), at(400, 100))
  expect plan.turns[0] == pair().turns[0]
  plan.take_off(1, 1)
  plan.add_turn(1)
  expect plan.turns[2].spots.map((id, spot) => (id, spot)) == [(1, at(400, 100))]
}

test "a product's turns go with it, but one turn always stays" {
  var plan = pair()
  plan.add_turn(2)
  plan.remove_item(1)
  expect plan.turns.map(turn => (turn.featured, turn.spots.keys())) == [(2, [2])]
  plan.remove_item(2)
  expect plan.turns.map(turn => (turn.featured, turn.spots.size)) == [(none, 0)]
}

test "a turn that has lost its product gives way to the next one that's added" {
  var plan = pair()
  plan.remove_item(1)
  plan.add_turn(2)
  expect plan.turns.map(turn => (turn.featured, turn.spots[2])) == [(2, at(100, 400))]
}

test "adding a turn keeps an opening turn that features nothing" {
  var plan = tea_shop()
  plan.turns[0].featured = none
  plan.add_turn(cakes)
  expect plan.turns.map(turn => turn.featured) == [none, cakes, honey, brick, cakes]
}

test "a turn that's added after a skipped one is laid out from it, and isn't skipped" {
  var plan = tea_shop(), whole = tea_shop()
  plan.set_skipped(3, true)
  plan.add_turn(honey)
  whole.add_turn(honey)
  expect plan.turns[4] == whole.turns[4] and not plan.turns[4].is_skipped
}

test "a deleted product's skip doesn't pass to the placeholder that's left" {
  var plan = pair()
  plan.set_skipped(0, true)
  plan.remove_item(1)
  expect plan.turns.map(turn => (turn.featured, turn.is_skipped)) == [(none, false)]
}

test "settling says what had to move, and leaves a sound plan alone" {
  var plan = pair()
  plan.table.depth = 450
  expect plan.settle() == [2] and plan.turns[0].spots[2] == at(100, 350)
  var shop = tea_shop()
  expect shop.settle() == [] and shop == tea_shop()
}

test "a plan reads back, and one that makes no sense is refused" {
  text = json.encode(tea_shop())
  expect json.try_decode<Plan>(text) == tea_shop()
  for (good, bad) in [
    ("\"featured\":{tea}", "\"featured\":{tall_riser}"),
    ("\"featured\":{tea}", `"featured":77`),
    (`"id":2`, `"id":1`),
    (`"lens":26`, `"lens":0`),
    (`"lift":30`, `"lift":300`),
    (`"is_pinned":false`, `"full_label":{"width":600,"height":10,"lift":0}`),
  ] {
    expect text.contains(good) and json.try_decode<Plan>(text.replace(good, bad)) is none
  }
}

test "a saved measurement is read up to its limits, and no further" {
  var plan = tea_shop()
  plan.items[tea] = plan.items[tea].resized(Dimensions { width: 90, depth: 90, height: 600 })
    .relabeled(Label { width: 72, height: 10, lift: 77 })
  text = json.encode(plan)
  for (field, saved, low, high) in [
    ("height", 360, 50, 1500),
    ("distance", 400, 100, 2500),
    ("tilt", 20, 0, 70),
    ("lens", 26, 13, 120),
    ("depth", 550, 300, 2400),
    ("depth", 90, 10, 600),
    ("lift", 77, 0, 590),
    ("room_to_spare", 10, 0, 30),
    ("height", 852, 393, 3 * 393),
  ] {
    for amount in [low - 1, low, high, high + 1] {
      changed = text.replace("\"{field}\":{saved}", "\"{field}\":{amount}")
      expect (json.try_decode<Plan>(changed) is not none) == (low <= amount <= high)
    }
  }
}
