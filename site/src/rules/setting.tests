import ./helpers { at, cube, desk }
import ./items { Dimensions }

test "setting a table keeps what fits, nudges what doesn't, and leaves off what has no room" {
  slab = cube().resized(Dimensions { width: 600, depth: 600, height: 100 })
  items = Map.of([(1, cube()), (2, cube()), (3, slab), (4, cube())], pair => pair)
  spots = Map.of([(1, at(400, 200)), (2, at(470, 200)), (3, at(300, 0))], pair => pair)
  stage = set_table(desk, items, spots)
  expect stage.pieces.map((id, piece) => (id, piece.spot)) == [(1, at(400, 200)), (2, at(500, 200))]
}
