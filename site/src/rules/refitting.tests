// The rules for a change of size, checked by trying every spot on the table, a centimeter apart.
import random
import ./editing { resize, resize_table }
import ./helpers { at, cube, riser }
import ./items { Dimensions, Id }
import ./plan { Plan }
import ./samples { bare_table }
import ./stage { Piece, Spot, Stage, Table, can_share }

// Risers and products come in any order, and most products are dropped on or beside a riser.
fn busy_plan(edit rng: random.Rng) -> Plan {
  var plan = bare_table(), spots = List<Spot>()
  for _ in 0..12 {
    size = Dimensions { width: 40 + 20 * rng.below(5), depth: 40 + 20 * rng.below(5), height: 90 }
    is_riser = rng.below(4) == 0
    id = plan.add_item(0, if is_riser { riser() } else { cube().resized(size) })
    spot = at(10 * rng.below(80), 10 * rng.below(55))
    _ = plan.put(0, id, spot)
    if is_riser { spots.push(spot) }
  }

  for id in plan.items.keys().filter(id => not plan.items[id].is_riser()) {
    near = spots.get(rng.below(spots.size + 1)) else continue
    _ = plan.put(0, id, at(near.x - 80 + 10 * rng.below(16), near.y + 10 * rng.below(16)))
  }

  plan
}

// Changes one measurement, as the page does.
fn change_a_size(edit plan: Plan, edit rng: random.Rng) {
  id = plan.items.keys()[rng.below(plan.items.size)]
  (size, length) = (plan.items[id].size, 20 + 20 * rng.below([10, 30][rng.below(2)]))
  match rng.below(6) {
    0 => resize_table(edit plan, Table { ..plan.table, width: 300 + 10 * rng.below(50) })
    1 => resize_table(edit plan, Table { ..plan.table, depth: 300 + 10 * rng.below(25) })
    2 | 3 => resize(edit plan, id, Dimensions { ..size, width: length })
    else => resize(edit plan, id, Dimensions { ..size, depth: length })
  }
}

fn distance(a: Spot, b: Spot) -> F64 { F64(a.x - b.x).hypot(F64(a.y - b.y)) }

// No spot that `is_free` accepts is nearer to the wish than `found`, or exists if that's none.
fn is_nearest(found: Spot?, wish: Piece, table: Table, is_free: fn(Piece) -> Bool) -> Bool {
  limit = found.map(spot => distance(spot, wish.spot) - 0.001) else 1e9
  for x in 0..=table.width by 10 {
    for y in 0..=table.depth by 10 {
      piece = Piece { ..wish, spot: at(x, y) }
      if distance(piece.spot, wish.spot) < limit and table.holds(piece) and is_free(piece) {
        return false
      }
    }
  }

  true
}

type Fate = stayed | moved | came_off | rode_along | shifted_on_riser | left_riser | lost_riser

// Checks what became of one item.
fn fate_of(id: Id, before: Stage, plan: Plan) -> Fate {
  (after, was) = (plan.stage(0), before.pieces[id])
  (wish, found) = (Piece { ..was, item: plan.items[id] }, after.pieces.get(id)?.spot)
  others = after.without(id)

  if before.riser_under(was) is some(base) {
    riser = after.pieces.get(base) else {
      expect is_nearest(found, wish, plan.table, it => others.has_room_for(it))
      return :lost_riser
    }

    from = before.pieces[base].spot
    home = at(was.spot.x + riser.spot.x - from.x, was.spot.y + riser.spot.y - from.y)
    is_on = found is some(spot) and riser.carries(Piece { ..wish, spot })
    expect is_nearest(
      if is_on { found } else { none },
      Piece { ..wish, spot: home },
      plan.table,
      it => riser.carries(it) and others.has_room_for(it),
    )
    if not is_on {
      expect is_nearest(found, wish, plan.table, it => others.has_room_for(it))
      return :left_riser
    }

    if found != home {
      expect wish.item != was.item or riser.item != before.pieces[base].item
    }

    return if found == was.spot {
      :stayed
    } else if found == home {
      :rode_along
    } else {
      :shifted_on_riser
    }
  }

  if found == was.spot { return :stayed }

  // It only gave way to the table's edge, or to something that it didn't carry, and that stayed.
  expect not plan.table.holds(wish) or others.pieces.any((other, piece) => {
    piece.spot == before.pieces[other].spot
      and not was.carries(before.pieces[other])
      and not can_share(wish, piece)
  })

  // A riser lifts no product that has stayed on its spot, unless that was on it already.
  load = others.pieces.filter((_, piece) => after.pieces.get(id)?.carries(piece) == true)
  expect load.all(
    (other, piece) => was.carries(before.pieces[other]) or piece.spot != before.pieces[other].spot
  )

  // The spot of a product on another riser isn't free, since that riser might have come off.
  raised = before.pieces.filter((_, it) => before.elevation(it) > 0 and not was.carries(it))
  expect is_nearest(found, wish, plan.table, it => {
    raised.all((_, piece) => it.is_apart_from(piece))
      and if was.item.is_riser() {
        others.pieces.all((other, piece) => load.has(other) or it.is_apart_from(piece))
      } else {
        others.has_room_for(it)
      }
  })

  if found is none { :came_off } else { :moved }
}

test "after a change of size, a product keeps its riser if it can, and nothing moves without need" {
  set_time_limit(240s)
  var rng = random.new(1), fates = Set<Fate>()
  for _ in 0..1000 {
    var plan = busy_plan(edit rng)
    before = plan.stage(0)
    change_a_size(edit plan, edit rng)
    for id, _ in before.pieces { fates.add(fate_of(id, before, plan)) }
  }

  expect fates.size == Fate.all.size
}
