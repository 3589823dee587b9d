// Sets a turn's table from the spots that the plan has for it.
import ./items { Id, Item }
import ./placing { place }
import ./stage { Piece, Spot, Stage, Table, can_share }

// The page's own edits leave everything fitting, but a file can have any spots. Whatever doesn't
// fit at its spot goes to the nearest one that's free, or stays off if there's none.
pub fn set_table(table: Table, items: Map<Id, Item>, spots: Map<Id, Spot>) -> Stage {
  claim is_set_from(result, table, items, spots)

  var stage = Stage(table)
  for id, item in items {
    invariant stage.table == table
    invariant every done, piece in stage.pieces {
      not _rest.has(done) and items.get(done) == piece.item and spots.get(done) == piece.spot
    }

    invariant every done, _ in items {
      if not _rest.has(done) and fits(done, table, items, spots) { stage.pieces.has(done) }
    }

    _ = stage.add(id, Piece { item, spot: spots.get(id) else continue })
  }

  for id, item in items {
    invariant is_set_from(stage, table, items, spots)

    if stage.pieces.has(id) { continue }
    if place(stage, id, item, spots.get(id) else continue) is some(after) { stage = after }
  }

  stage
}

// The stage has only items that have spots, at their present sizes, and each one that fits at its
// spot is exactly there.
pub spec fn is_set_from(
  stage: Stage,
  table: Table,
  items: Map<Id, Item>,
  spots: Map<Id, Spot>,
) -> Bool {
  stage.table == table
    and (every id, piece in stage.pieces { items.get(id) == piece.item and spots.has(id) })
    and every id, _ in items {
      if fits(id, table, items, spots) { stage.pieces.get(id)?.spot == spots.get(id) }
    }
}

// The item has a spot, where it's on the table and clashes with no other item at its own spot.
pub spec fn fits(id: Id, table: Table, items: Map<Id, Item>, spots: Map<Id, Spot>) -> Bool {
  own = items.get(id) else return false
  wish = spots.get(id) else return false
  piece = Piece { item: own, spot: wish }
  table.holds(piece) and every other, item in items {
    if other != id and spots.get(other) is some(spot) { can_share(piece, Piece { item, spot }) }
  }
}
