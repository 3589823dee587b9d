import ./helpers { at, cube, desk, riser, stage_of }
import ./items { Dimensions }

fn landing(stage: Stage, wish: Spot) -> Spot? { place(stage, 9, cube(), wish)?.pieces[9].spot }

test "a product that's dropped on a riser's edge goes on or off it, whichever is nearer" {
  stage = stage_of([(riser(), at(400, 200))])
  expect landing(stage, at(310, 250)) == at(350, 250)
  expect landing(stage, at(290, 250)) == at(250, 250)
  expect landing(stage, at(-500, 9000)) == at(50, 500)
}

test "a riser's own product isn't in its way" {
  stage = stage_of([(riser(), at(400, 200)), (cube(), at(350, 250)), (cube(), at(600, 250))])
  after = place(stage, 0, riser(), at(470, 200)) else panic("there's room")
  expect after.pieces.map((_, piece) => piece.spot) == [at(450, 200), at(400, 250), at(600, 250)]
}

type Across = Int where -100 <= it <= 900

test "no free spot is nearer than the one that's found" (
  x: Across,
  y: Across,
  other: (Across, Across),
) {
  stage = stage_of([(riser(), at(400, 200)), (cube(), at(450, 300)), (cube(), at(230, 180))])
  found = landing(stage, at(x, y)) else panic("there's room")
  rival = at(other.0, other.1)
  if stage.has_room_for(Piece { item: cube(), spot: rival }) {
    expect gap_squared(found, at(x, y)) <= gap_squared(rival, at(x, y))
  }
}

test "setting a table keeps what fits, nudges what doesn't, and leaves off what has no room" {
  slab = cube().resized(Dimensions { width: 600, depth: 600, height: 100 })
  items = Map.of([(1, cube()), (2, cube()), (3, slab), (4, cube())], pair => pair)
  spots = Map.of([(1, at(400, 200)), (2, at(470, 200)), (3, at(300, 0))], pair => pair)
  stage = set_table(desk, items, spots)
  expect stage.pieces.map((id, piece) => (id, piece.spot)) == [(1, at(400, 200)), (2, at(500, 200))]
}
