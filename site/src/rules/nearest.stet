// Finds the free spot that's nearest to a wish. A new size can need this for each thing in each
// turn.
import ./items { Dimensions, Item }
import ./snug { first_in_tie }
import ./stage { Piece, Spot, Stage, can_share, gap_squared }
import ./zones { Zone }

// Where a thing may stand: wherever it fits, only where the table is bare, or only on one riser.
pub type Ground = any | bare | on(Piece)

pub fn nearest_spot(stage: Stage, item: Item, wish: Spot, ground: Ground) -> Spot? {
  proved require if ground is :on(riser) {
    stage.table.holds(riser) and riser.item.is_riser() and not item.is_riser()
  }

  claim if result is some(spot) { ground.suits(Piece { item, spot }, stage) }
  claim every free: Spot {
    if ground.suits(Piece { item, spot: free }, stage) {
      result is some(spot) and gap_squared(spot, wish) <= gap_squared(free, wish)
    }
  }

  zone = match ground {
    :on(riser) => inside(riser, item)
    else => within(item, 0, stage.table.width, 0, stage.table.depth)
  }

  taken = taken_spots(stage, item, ground)
  prove every spot: Spot {
    zone.is_free(spot, taken) == ground.suits(Piece { item, spot }, stage)
  }

  first_in_tie(zone.nearest_outside(taken, wish), stage, item, wish)
}

// The spots at which something would be in the item's way.
fn taken_spots(stage: Stage, item: Item, ground: Ground) -> List<Zone> {
  claim every spot: Spot {
    result.any(zone => zone.has(spot))
      == any _, other in stage.pieces { not ground.allows(Piece { item, spot }, other) }
  }

  var taken = List<Zone>()
  for _, piece in stage.pieces { taken.append(taken_by(piece, item, ground)) }

  taken
}

fn taken_by(piece: Piece, item: Item, ground: Ground) -> List<Zone> {
  claim every spot: Spot {
    result.any(zone => zone.has(spot)) == not ground.allows(Piece { item, spot }, piece)
  }

  zone = overlapping(piece, item)
  if ground is :bare or item.is_riser() == piece.item.is_riser() { return [zone] }
  zone.without(if piece.item.is_riser() { inside(piece, item) } else { around(piece, item) })
}

// The spots at which an item is wholly between these edges.
fn within(item: Item, left: Int, right: Int, front: Int, back: Int) -> Zone {
  Dimensions { width, depth, .. } = item.size
  Zone { left: left + width / 2, right: right + width / 2 - width, front, back: back - depth }
}

fn inside(piece: Piece, item: Item) -> Zone {
  within(item, piece.left(), piece.right(), piece.front(), piece.back())
}

fn around(piece: Piece, item: Item) -> Zone {
  (x, y) = (item.size.width, item.size.depth)
  within(item, piece.right() - x, piece.left() + x, piece.back() - y, piece.front() + y)
}

fn overlapping(piece: Piece, item: Item) -> Zone {
  (x, y) = (item.size.width - 1, item.size.depth - 1)
  within(item, piece.left() - x, piece.right() + x, piece.front() - y, piece.back() + y)
}

// The rest of this file is for the claims.

spec fn Ground.suits(self, piece: Piece, stage: Stage) -> Bool {
  stage.table.holds(piece)
    and (if self is :on(riser) { riser.carries(piece) })
    and every _, other in stage.pieces { @allows(piece, other) }
}

spec fn Ground.allows(self, piece: Piece, other: Piece) -> Bool {
  if self is :bare { piece.is_apart_from(other) } else { can_share(piece, other) }
}
