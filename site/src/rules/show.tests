import ./helpers { at, cube, riser }
import ./items { Dimensions }
import ./moves { Position, position }
import ./samples { tea_shop }

type Few = Int where 0 <= it <= 7

type Edit =
  | put(Few, Few, Few, Few)
  | take_off(Few, Few)
  | add_cube(Few)
  | add_riser(Few)
  | remove(Few)
  | resize(Few, Few)
  | add_turn(Few)

fn apply(edit plan: Plan, change: Edit) {
  (ids, turns) = (plan.items.keys(), plan.turns.size)
  match change {
    :put(turn, item, x, y) =>
      _ = plan.put(turn % turns, ids.get(item) else return, at(x * 115, y * 75))
    :take_off(turn, item) => plan.take_off(turn % turns, ids.get(item) else return)
    :add_cube(turn) => _ = plan.add_item(turn % turns, cube())
    :add_riser(turn) => _ = plan.add_item(turn % turns, riser())
    :remove(item) => plan.remove_item(ids.get(item) else return)
    :resize(item, step) => {
      id = ids.get(item) else return
      length = 10 + step * 80
      plan.items[id] =
        plan.items[id].resized(Dimensions { width: length, depth: length, height: length })
    }
    :add_turn(item) =>
      plan.add_turn(ids.filter(id => not plan.items[id].is_riser()).get(item) else return)
  }

  _ = plan.settle()
}

test "a crew that follows the move lists from a bare table sets every turn" (edits: List<Edit>) {
  var plan = tea_shop()
  for change in edits[..min(edits.size, 12)] { apply(edit plan, change) }

  var table = Map<Id, Position>()
  for index, cue in Show.of(plan).cues {
    for move in cue.moves {
      expect table.get(move.id) == move.from and move.from != move.to
      if move.to is some(to) { table[move.id] = to } else { _ = table.swap_remove(move.id) }
    }

    for id, _ in plan.items {
      expect table.get(id)?.spot == plan.turns[index].spots.get(id)
      expect table.get(id) == position(cue.stage, id)
    }
  }
}
