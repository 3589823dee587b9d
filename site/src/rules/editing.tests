// The edits that the page can make to a plan, for tests that need plans of all kinds.
import random
import ./helpers { any_camera, at, cube, riser }
import ./items { Dimensions, Id, Item }
import ./naming { unused_name }
import ./plan { Plan }
import ./samples { tea_shop }
import ./stage { Table }
import ./steering { stepped }

pub type Few = Int where 0 <= it <= 7

pub type Edit =
  | put(turn: Few, item: Few, x: Few, y: Few)
  | nudge(turn: Few, item: Few, direction: Few)
  | keep_here(turn: Few, item: Few)
  | take_off(turn: Few, item: Few)
  | add_cube(turn: Few)
  | add_riser(turn: Few)
  | remove(item: Few)
  | resize(item: Few, step: Few)
  | resize_table(width: Few, depth: Few)
  | add_turn(item: Few)
  | move_turn(turn: Few, to: Few)
  | remove_turn(turn: Few)
  | toggle_skip(turn: Few)

// As on the page, only a change of size is followed by making room.
pub fn apply(edit plan: Plan, change: Edit) {
  (ids, turns) = (plan.items.keys(), plan.turns.size)
  match change {
    :put(turn, item, x, y) =>
      _ = plan.put(turn % turns, ids.get(item) else return, at(x * 115, y * 75))
    :nudge(turn, item, direction) => {
      (dx, dy) = [(10, 0), (-10, 0), (0, 10), (0, -10)][direction % 4]
      after = stepped(plan.stage(turn % turns), ids.get(item) else return, dx, dy) else return
      plan.set_stage(turn % turns, after)
    }
    :keep_here(turn, item) => {
      id = ids.get(item) else return
      spot = plan.turns[turn % turns].spots.get(id) else return
      _ = plan.put_in_every_turn(id, spot)
    }
    :take_off(turn, item) => plan.take_off(turn % turns, ids.get(item) else return)
    :add_cube(turn) => add(edit plan, turn % turns, cube())
    :add_riser(turn) => add(edit plan, turn % turns, riser())
    :remove(item) => plan.remove_item(ids.get(item) else return)
    :resize(item, step) => {
      length = 10 + step * 80
      size = Dimensions { width: length, depth: length, height: length }
      resize(edit plan, ids.get(item) else return, size)
    }
    :resize_table(width, depth) =>
      resize_table(edit plan, Table { width: 300 + width * 145, depth: 300 + depth * 85 })
    :add_turn(item) => plan.add_turn(products(plan).get(item) else return)
    :move_turn(turn, to) => plan.move_turn(plan.turns[turn % turns].id, to % turns)
    :remove_turn(turn) => if turns > 1 { plan.remove_turn(turn % turns) }
    :toggle_skip(turn) => plan.set_skipped(turn % turns, not plan.turns[turn % turns].is_skipped)
  }
}

pub fn resize(edit plan: Plan, id: Id, size: Dimensions) {
  before = copy plan
  plan.items[id] = plan.items[id].resized(size)
  _ = plan.refit(before)
}

pub fn resize_table(edit plan: Plan, table: Table) {
  before = copy plan
  plan.table = table
  _ = plan.refit(before)
}

fn add(edit plan: Plan, turn: Int, item: Item) {
  name = unused_name(item.name, plan.items.map((_, other) => other.name))
  _ = plan.add_item(turn, Item { ..item, name })
}

fn products(plan: Plan) -> List<Id> {
  plan.items.keys().filter(id => not plan.items[id].is_riser())
}

// Generated lists are short, so this makes the sample into a plan that has been worked on for long.
pub fn much_edited(edit rng: random.Rng) -> Plan {
  var plan = tea_shop()
  for _ in 0..40 {
    (a, b, c, d) = (rng.below(8), rng.below(8), rng.below(8), rng.below(8))
    change: Edit = match rng.below(24) {
      0..=3 => :put(a, b, c, d)
      4..=11 => :nudge(a, b, c)
      12 | 13 => :keep_here(a, b)
      14 => :take_off(a, b)
      15 => :add_cube(a)
      16 => :add_riser(a)
      17 => :remove(a)
      18 => :resize(a, b)
      19 => :resize_table(a, b)
      20 | 21 => :add_turn(a / 2)
      22 => :move_turn(a, b)
      else => :remove_turn(a)
    }

    apply(edit plan, change)
  }

  plan
}

pub fn with_some_skips(take plan: Plan, edit rng: random.Rng) -> Plan {
  for turn in 0..plan.turns.size { plan.set_skipped(turn, rng.below(3) == 0) }
  plan
}

// A much edited plan with some pins, any room to spare, and things that are off the centimeters.
pub fn ready_to_arrange(edit rng: random.Rng) -> Plan {
  var plan = much_edited(edit rng)
  resize_table(edit plan, Table {
    ..plan.table,
    width: plan.table.width + rng.below(2) * rng.below(20),
  })

  plan.room_to_spare = rng.below(31)
  if rng.below(3) == 0 { plan.camera = any_camera(edit rng) }
  plan.phones[rng.below(4)].is_chosen = rng.below(2) == 0
  for id in products(plan) { plan.items[id].is_pinned = rng.below(4) == 0 }
  for turn in 0..plan.turns.size {
    id = plan.turns[turn].featured else continue
    near_middle = at(plan.table.width / 2 - 6 + rng.below(13), rng.below(plan.table.depth))
    if rng.below(2) == 0 { _ = plan.put(turn, id, near_middle) }
  }

  plan
}
