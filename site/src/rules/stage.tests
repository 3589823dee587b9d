import ./helpers { at, cube, riser, stage_of }

test "a product and its label rise by the height of their riser" {
  stage = stage_of([(riser(80), at(400, 200)), (cube(), at(400, 250)), (cube(), at(100, 250))])
  expect stage.block(stage.pieces[1])
    == Block { left: 350, right: 450, front: 250, back: 350, bottom: 80, top: 180 }
  expect stage.label(stage.pieces[1])
    == Face { left: 370, right: 430, bottom: 100, top: 160, y: 250 }
  expect stage.elevation(stage.pieces[2]) == 0
  expect stage.without(0).elevation(stage.pieces[1]) == 0
}

test "a riser takes its product along, and leaves the others" {
  stage = stage_of([(riser(), at(400, 200)), (cube(), at(420, 250)), (cube(), at(100, 250))])
  after = stage.slid(0, at(600, 100)) else panic("there's room")
  expect after.pieces.map((_, piece) => piece.spot) == [at(600, 100), at(620, 150), at(100, 250)]
}

test "nothing can hang off a riser or the table, or stand on a product" {
  stage = stage_of([(riser(), at(400, 200)), (cube(), at(100, 250))])
  expect stage.slid(1, at(350, 200)) is not none and stage.slid(1, at(349, 200)) is none
  expect stage.slid(1, at(50, 0)) is not none and stage.slid(1, at(49, 0)) is none
  expect stage.slid(1, at(750, 500)) is not none and stage.slid(1, at(750, 501)) is none
  expect not stage.has_room_for(Piece { item: cube(), spot: at(100, 250) })
  expect not stage.has_room_for(Piece { item: riser(), spot: at(400, 200) })
}

test "a riser that's slid under a product lifts it" {
  stage = stage_of([(riser(80), at(400, 200)), (cube(), at(100, 250))])
  after = stage.slid(0, at(100, 200)) else panic("there's room")
  expect after.pieces[1].spot == at(100, 250) and after.elevation(after.pieces[1]) == 80
}
