import ./helpers { at, cube, desk, riser, stage_of }

fn moved(before: Stage, after: Stage) -> List<Id> {
  moves_between(before, after).map(move => move.id)
}

const shop = stage_of([(cube(), at(100, 0)), (cube(), at(400, 250)), (riser(), at(400, 200))])

test "nothing moves between two turns that are set alike" { expect moved(shop, shop) == [] }

test "a product on a riser that moves is listed too, after the riser" {
  expect moved(shop, shop.slid(2, at(600, 200)) else panic("there's room")) == [2, 1]
}

test "a product that only changes height is listed" {
  expect moves_between(shop, shop.without(2)) == [
    Move { id: 2, from: Position { spot: at(400, 200), elevation: 0 }, to: none },
    Move {
      id: 1,
      from: Position { spot: at(400, 250), elevation: 80 },
      to: Position { spot: at(400, 250), elevation: 0 },
    },
  ]
}

test "a riser goes on before its product, and comes off after it" {
  expect moved(Stage(desk), shop) == [2, 0, 1]
  expect moved(shop, Stage(desk)) == [1, 0, 2]
}
