// Small things to build tests from.
import ./items { Dimensions, Item, Label }
import ./stage { Piece, Spot, Stage, Table }

pub const desk = Table { width: 800, depth: 600 }

// A 10 cm cube, with a 6 cm label in the middle of its front.
pub fn cube(name: Str = "Cube") -> Item {
  size = Dimensions { width: 100, depth: 100, height: 100 }
  Item { name, size, color: :jade, kind: :product(Label { width: 60, height: 60, lift: 20 }) }
}

pub fn riser(height: Int = 80) -> Item {
  size = Dimensions { width: 200, depth: 200, height }
  Item { name: "Riser", size, color: :wood, kind: :riser }
}

pub fn at(x: Int, y: Int) -> Spot { Spot { x, y } }

// Each piece's id is its position in the list.
pub fn stage_of(pieces: [(Item, Spot)]) -> Stage {
  var stage = Stage(desk)
  for id, (item, spot) in pieces {
    if not stage.add(id, Piece { item, spot }) { panic("there's no room for piece {id}") }
  }

  stage
}
