import random
import ./helpers { at, cube, desk, riser, stage_of }
import ./items { Dimensions }
import ./stage { gap_squared }

fn landing(stage: Stage, wish: Spot) -> Spot? { place(stage, 9, cube(), wish)?.pieces[9].spot }

test "a product that's dropped on a riser's edge goes on or off it, whichever is nearer" {
  stage = stage_of([(riser(), at(400, 200))])
  expect landing(stage, at(310, 250)) == at(350, 250)
  expect landing(stage, at(290, 250)) == at(250, 250)
  expect landing(stage, at(-500, 9000)) == at(50, 500)
}

test "a riser's own product isn't in its way" {
  stage = stage_of([(riser(), at(400, 200)), (cube(), at(350, 250)), (cube(), at(600, 250))])
  after = place(stage, 0, riser(), at(470, 200)) else panic("there's room")
  expect after.pieces.map((_, piece) => piece.spot) == [at(450, 200), at(400, 250), at(600, 250)]
}

type Across = Int where -100 <= it <= 900

test "no free spot is nearer than the one that's found" (
  x: Across,
  y: Across,
  other: (Across, Across),
) {
  stage = stage_of([(riser(), at(400, 200)), (cube(), at(450, 300)), (cube(), at(230, 180))])
  found = landing(stage, at(x, y)) else panic("there's room")
  rival = at(other.0, other.1)
  if stage.has_room_for(Piece { item: cube(), spot: rival }) {
    expect gap_squared(found, at(x, y)) <= gap_squared(rival, at(x, y))
  }
}

// The slow way to find a spot, which crosses every edge with every other. Nearest comes first, and
// the order of the edges settles a tie.
fn slow_spots(stage: Stage, item: Item, wish: Spot) -> List<Spot> {
  var across: List<Int> = [0, desk.width], along: List<Int> = [0, desk.depth]
  for _, piece in stage.pieces {
    across.extend([piece.left(), piece.right()])
    along.extend([piece.front(), piece.back()])
  }

  half = item.size.width / 2
  var spots = List<Spot>()
  for x in across.flat_map(edge => [edge + half, edge + half - item.size.width]) + [wish.x] {
    for y in along.flat_map(edge => [edge, edge - item.size.depth]) + [wish.y] {
      if stage.has_room_for(Piece { item, spot: at(x, y) }) { spots.push(at(x, y)) }
    }
  }

  spots.sorted_by(spot => (spot.x - wish.x).pow(2) + (spot.y - wish.y).pow(2))
}

fn any_item(edit rng: random.Rng, step: Int) -> Item {
  (item, most) = if rng.below(3) == 0 { (riser(), 300) } else { (cube(), 150) }
  (width, depth) = (50 + step * rng.below(most / step), 50 + step * rng.below(most / step))
  item.resized(Dimensions { width, depth, height: 100 })
}

fn any_spot(edit rng: random.Rng, step: Int) -> Spot {
  at(step * rng.below(1000 / step) - 100, step * rng.below(800 / step) - 100)
}

test "the spot that's found is the one that trying every snug spot finds, even in a tie" {
  set_time_limit(240s)

  // Coarse measurements make for ties and exact fits.
  step = each(1, 25, 50)
  var rng = random.new(step), ties = 0, misses = 0
  for _ in 0..300 {
    var stage = Stage(desk)
    for id in 0..rng.below(80) {
      _ = stage.add(id, Piece { item: any_item(edit rng, step), spot: any_spot(edit rng, step) })
    }

    (item, wish) = (any_item(edit rng, step), any_spot(edit rng, step))
    spots = slow_spots(stage, item, wish)
    expect nearest_spot(stage, item, wish, :any) == spots.first()
    expect nearest_spot(stage, item, wish, :bare) == spots.first_where(
      spot => stage.pieces.all((_, other) => Piece { item, spot }.is_apart_from(other))
    )

    for id, piece in stage.pieces {
      if not piece.item.is_riser() { continue }
      expect nearest_spot(stage, item, wish, :on(piece))
        == spots.first_where(spot => piece.carries(Piece { item, spot }))
      expect place(stage, id, piece.item, wish)?.pieces[id].spot
          == slow_spots(obstacles(stage, id), piece.item, wish)
            .first_where(spot => stage.slid(id, spot) is not none)
        or stage.slid(id, wish) is not none
    }

    first = spots.first() else {
      misses += 1
      continue
    }

    if spots.any(it => it != first and gap_squared(it, wish) == gap_squared(first, wish)) {
      ties += 1
    }
  }

  expect misses > 0 and (ties > 0 or step == 1)
}
