import random
import ./editing { ready_to_arrange }
import ./helpers { at }
import ./samples { bare_table, product, riser, tall_riser, tea_shop }
import ./slipping { survives_every_slip }

fn featured_spots(plan: Plan) -> List<Spot?> {
  stages = feature_each(plan, List.filled_by(plan.turns.size, turn => plan.stage(turn)))
  List.filled_by(stages.size, turn => stages[turn].pieces.get(try plan.turns[turn].featured)?.spot)
}

// A piece of tape, measured from the middle of its riser's front edge or from the table's corner.
data Tape { riser: Id?, x: Int, y: Int }

fn tape_under(piece: Piece, stage: Stage) -> Tape {
  for id, base in stage.pieces {
    if base.carries(piece) {
      return Tape { riser: id, x: piece.spot.x - base.spot.x, y: piece.spot.y - base.spot.y }
    }
  }

  Tape { riser: none, x: piece.spot.x, y: piece.spot.y }
}

fn is_better(a: Spot, b: Spot, width: Int) -> Bool {
  (off_a, off_b) = ((F64(a.x) - F64(width) / 2.0).abs(), (F64(b.x) - F64(width) / 2.0).abs())
  if off_a != off_b { return off_a < off_b }
  if a.y != b.y { a.y < b.y } else { a.x < b.x }
}

// The four steps under "Arranging the show" in README.md, done slowly.
fn model_spot(plan: Plan, others: Stage, item: Item, own: Spot?, tapes: [Tape]) -> Spot? {
  var spots = List<Spot>()
  if own is some(spot) { spots.push(spot) }
  for y in 0..=plan.table.depth by 10 {
    for x in 0..=plan.table.width by 10 { spots.push(at(x, y)) }
  }

  for room in [plan.room_to_spare, 0] {
    for tape in tapes {
      origin = if tape.riser is some(id) {
        others.pieces.get(id)?.spot else continue
      } else {
        at(0, 0)
      }

      piece = Piece { item, spot: at(origin.x + tape.x, origin.y + tape.y) }
      if tape_under(piece, others) == tape and survives_every_slip(plan, others, piece, room) {
        return piece.spot
      }
    }

    var best: Spot? = none
    for spot in spots {
      if best is some(so_far) and not is_better(spot, so_far, plan.table.width) { continue }
      if survives_every_slip(plan, others, Piece { item, spot }, room) { best = spot }
    }

    if best is not none { return best }
  }

  none
}

fn model_spots(plan: Plan) -> List<Spot?> {
  var spots = List<Spot?>(), tapes = List<Tape>()
  for index, turn in plan.turns {
    spots.push(if turn.featured is some(id) { turn.spots.get(id) } else { none })
    item = plan.items[turn.featured else continue]
    if item.is_pinned { continue }
    var others = plan.stage(index)
    for id, other in plan.items {
      if not other.is_riser() and not other.is_pinned { others = others.without(id) }
    }

    spots[index] = model_spot(plan, others, item, spots[index], tapes)
    if spots[index] is some(spot) { tapes.push(tape_under(Piece { item, spot }, others)) }
  }

  spots
}

test "each featured product goes where a slow search of the whole table puts it" {
  set_time_limit(240s)
  var rng = random.new(each(0..4))
  for _ in 0..15 {
    plan = ready_to_arrange(edit rng)
    expect featured_spots(plan) == model_spots(plan)
  }
}

test "a mark on a riser goes where the riser goes, and is no use while that's off the table" {
  var plan = tea_shop()
  plan.room_to_spare = 30
  plan.move_turn(3, 0)
  expect plan.put(1, tall_riser, at(385, 373))
  plan.take_off(2, tall_riser)
  spots = featured_spots(plan)
  expect spots[0] == at(400, 350) and spots[1] == at(385, 373) and spots[3] == at(400, 350)
  expect spots[2] == at(400, 270)
}

test "a mark on the table is no use while a riser stands on it" {
  var plan = bare_table()
  tea = plan.add_item(0, product("Tea", :jade, 90, 90, 150))
  plan.add_turn(tea)
  plan.take_off(1, tea)
  plinth = plan.add_item(1, riser("Plinth", 200, 200, 100))
  expect plan.put(1, plinth, at(400, 200))
  expect featured_spots(plan) == [some(at(400, 250)), some(at(400, 200))]
}

test "a product keeps a spot that's off the centimeters if no other is as good" {
  var plan = bare_table()
  plan.table.depth = 300
  plinth = plan.add_item(0, riser("Plinth", 90, 90, 120))
  expect plan.put(0, plinth, at(403, 207))
  tea = plan.add_item(0, product("Tea", :jade, 90, 90, 100))
  expect plan.put(0, tea, at(403, 207))
  expect featured_spots(plan) == [some(at(403, 207))]
}
