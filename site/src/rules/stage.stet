// The table as it's set for one turn. Products rise with their risers.
import json { Json }
import ./items { Id, Item }
import ./space { Block, Face, FinePoint }

// A table's width or depth, in millimeters.
pub const min_extent = 300
pub const max_extent = 2400
pub type Extent = Int where min_extent <= it <= max_extent

pub data Table is Json { width: Extent, depth: Extent }

pub type Coordinate = Int where -10_000 <= it <= 10_000

// Where the middle of an item's front edge is. Tape there can be seen while the item is in place.
pub data Spot is Json { x: Coordinate, y: Coordinate }

pub fn gap_squared(a: Spot, b: Spot) -> Int {
  (a.x - b.x) * (a.x - b.x) + (a.y - b.y) * (a.y - b.y)
}

pub data Piece { item: Item, spot: Spot }

pub fn Piece.left(self) -> Int { @spot.x - @item.size.width / 2 }
pub fn Piece.right(self) -> Int { @left() + @item.size.width }
pub fn Piece.front(self) -> Int { @spot.y }
pub fn Piece.back(self) -> Int { @spot.y + @item.size.depth }

pub fn Piece.is_apart_from(self, other: Piece) -> Bool {
  @right() <= other.left()
    or other.right() <= @left()
    or @back() <= other.front()
    or other.back() <= @front()
}

// A product stands on a riser when all of it is over that riser.
pub fn Piece.carries(self, other: Piece) -> Bool {
  @item.is_riser()
    and not other.item.is_riser()
    and @left() <= other.left()
    and other.right() <= @right()
    and @front() <= other.front()
    and other.back() <= @back()
}

pub fn can_share(a: Piece, b: Piece) -> Bool { a.is_apart_from(b) or a.carries(b) or b.carries(a) }

pub fn Table.holds(self, piece: Piece) -> Bool {
  0 <= piece.left() and piece.right() <= @width and 0 <= piece.front() and piece.back() <= @depth
}

pub type Stage { pub readonly table: Table, pub readonly pieces: Map<Id, Piece> }
  claim every _, piece in @pieces { @table.holds(piece) }
  claim every i, a in @pieces {
    every j, b in @pieces { i == j or can_share(a, b) }
  }

pub fn Stage.new(table: Table) -> Stage { Stage { table, pieces: Map() } }

pub fn Stage.has_room_for(self, piece: Piece) -> Bool {
  @table.holds(piece) and @pieces.all((_, other) => can_share(piece, other))
}

// Returns false, and changes nothing, if there's no room or the item is already on the table.
pub fn Stage.add(edit self, id: Id, piece: Piece) -> Bool {
  claim result == (not (old @pieces).has(id) and (old self).has_room_for(piece))
  claim @table == old @table
  claim every other: Id {
    @pieces.get(other)
      == if result and other == id { some(piece) } else { (old @pieces).get(other) }
  }

  if @pieces.has(id) or not @has_room_for(piece) { return false }
  @pieces[id] = piece
  true
}

// What stood on a riser that's taken away is left on the table.
pub fn Stage.without(self, id: Id) -> Stage {
  claim result.table == @table and not result.pieces.has(id)
  claim every other: Id {
    other == id or result.pieces.get(other) == @pieces.get(other)
  }

  var pieces = copy @pieces
  pieces.retain((other, _) => other != id)
  Stage { table: @table, pieces }
}

// The table with only its risers and pinned products.
pub fn Stage.fixed_part(self) -> Stage {
  claim result.table == @table and have_the_same_fixed_things(result, self)
  claim every _, piece in result.pieces { piece.item.is_fixed() }

  Stage { table: @table, pieces: @pieces.filter((_, piece) => piece.item.is_fixed()) }
}

pub spec fn have_the_same_fixed_things(a: Stage, b: Stage) -> Bool {
  (every id, piece in a.pieces {
    if piece.item.is_fixed() { b.pieces.get(id) == piece }
  })
    and every id, piece in b.pieces {
      if piece.item.is_fixed() { a.pieces.get(id) == piece }
    }
}

// Slides a piece to a spot, with whatever stands on it. It's none if there's no room there.
pub fn Stage.slid(self, id: Id, to: Spot) -> Stage? {
  claim (result is not none) == @can_slide(id, to)
  claim if result is some(after) and @pieces.get(id) is some(sliding) {
    every other, piece in @pieces {
      after.pieces.get(other)
        == if other == id or sliding.carries(piece) {
          piece.shifted(sliding.spot, to)
        } else {
          piece
        }
    }
  }

  claim if result is some(after) {
    after.table == @table and every other, _ in after.pieces { @pieces.has(other) }
  }

  sliding = try @pieces.get(id)
  if not @table.holds(Piece { ..sliding, spot: to }) { return none }
  var after = Stage(@table)
  for other, piece in @pieces {
    invariant after.table == @table
    invariant every done, moved in after.pieces {
      not _rest.has(done)
        and @pieces.get(done) is some(was)
        and moved
          == if done == id or sliding.carries(was) { was.shifted(sliding.spot, to) } else { was }
    }

    invariant every done, _ in @pieces { _rest.has(done) or after.pieces.has(done) }

    is_carried = other == id or sliding.carries(piece)
    if not after.add(other, if is_carried { piece.shifted(sliding.spot, to) } else { piece }) {
      return none
    }
  }

  after
}

// The piece stays on the table, and neither it nor its load runs into anything that stays behind.
pub spec fn Stage.can_slide(self, id: Id, to: Spot) -> Bool {
  sliding = @pieces.get(id) else return false
  @table.holds(Piece { ..sliding, spot: to }) and every i, moving in @pieces {
    every j, staying in @pieces {
      if (i == id or sliding.carries(moving)) and not (j == id or sliding.carries(staying)) {
        can_share(moving.shifted(sliding.spot, to), staying)
      }
    }
  }
}

pub fn Piece.shifted(self, from: Spot, to: Spot) -> Piece {
  Piece { ..self, spot: Spot { x: @spot.x + to.x - from.x, y: @spot.y + to.y - from.y } }
}

pub fn Stage.riser_under(self, piece: Piece) -> Id? {
  claim every id, riser in @pieces { riser.carries(piece) == (result == id) }
  claim if result is some(id) { @pieces.has(id) }

  for id, riser in @pieces {
    if riser.carries(piece) { return id }
  }

  none
}

// How far above the table a piece's base is.
pub fn Stage.elevation(self, piece: Piece) -> Int {
  claim every _, riser in @pieces {
    if riser.carries(piece) { result == riser.item.size.height }
  }

  claim result == 0 or any _, riser in @pieces { riser.carries(piece) }

  id = @riser_under(piece) else return 0
  @pieces[id].item.size.height
}

pub fn Stage.block(self, piece: Piece) -> Block {
  // It's the item's size, with the middle of its front edge on its spot.
  claim result.right - result.left == piece.item.size.width
  claim result.front == piece.spot.y and result.back - result.front == piece.item.size.depth
  claim (result.left + result.right - 2 * piece.spot.x).abs() <= 1

  bottom = @elevation(piece)
  Block {
    left: piece.left(),
    right: piece.right(),
    front: piece.front(),
    back: piece.back(),
    bottom,
    top: bottom + piece.item.size.height,
  }
}

// Where a piece's label is. It's none for a riser.
pub fn Stage.label(self, piece: Piece) -> Face? {
  claim (result is none) == piece.item.is_riser()
  claim if result is some(face) and piece.item.label() is some(label) {
    face.y == piece.front()
      and face.bottom == @elevation(piece) + label.lift
      and face.top - face.bottom == label.height
      and face.right - face.left == label.width
      and ((face.left - piece.left()) - (piece.right() - face.right)).abs() <= 1
  }

  label = try piece.item.label()
  left = piece.spot.x - label.width / 2
  bottom = @elevation(piece) + label.lift
  Face { left, right: left + label.width, bottom, top: bottom + label.height, y: piece.front() }
}

// Nothing floats or sinks: a product stands on its riser's top, and all else on the table.
pub proof fn everything_is_held_up(stage: Stage, piece: Piece) {
  claim every _, riser in stage.pieces {
    if riser.carries(piece) { stage.block(piece).bottom == stage.block(riser).top }
  }

  claim stage.block(piece).bottom == 0 or any _, riser in stage.pieces { riser.carries(piece) }
  claim stage.block(piece).top - stage.block(piece).bottom == piece.item.size.height
}

// Nothing overhangs: each thing is wholly over the table, and wholly over a riser if it's raised.
pub proof fn nothing_overhangs(stage: Stage) {
  claim every _, piece in stage.pieces {
    block = stage.block(piece)
    0 <= block.left
      and block.right <= stage.table.width
      and 0 <= block.front
      and block.back <= stage.table.depth
  }

  claim every _, piece in stage.pieces {
    block = stage.block(piece)
    block.bottom == 0 or any _, riser in stage.pieces {
      base = stage.block(riser)
      riser.item.is_riser()
        and base.top == block.bottom
        and base.left <= block.left
        and block.right <= base.right
        and base.front <= block.front
        and block.back <= base.back
    }
  }
}

// Nothing is ever planned inside something else.
pub proof fn nothing_overlaps(stage: Stage, point: FinePoint) {
  claim every i, a in stage.pieces {
    every j, b in stage.pieces {
      i == j or not (stage.block(a).has(point) and stage.block(b).has(point))
    }
  }
}
