// Where a drag or an arrow key takes a thing.
import ./items { Id }
import ./placing { place }
import ./stage { Piece, Spot, Stage, gap_squared }

const half_cm = 5

// A dragged item is drawn to a tape mark that's within `reach`, which saves a mark and often a
// move. Otherwise it keeps to half centimeters.
pub fn snapped(wish: Spot, marks: [Spot], reach: Int) -> Spot {
  nearest = marks.min_by(mark => gap_squared(mark, wish))
  if nearest is some(mark) and gap_squared(mark, wish) <= reach * reach { return mark }
  Spot {
    x: (wish.x + half_cm / 2).floor_div(half_cm) * half_cm,
    y: (wish.y + half_cm / 2).floor_div(half_cm) * half_cm,
  }
}

// Moves a piece by a step, or by as many as it takes to get past something or up onto a riser.
pub fn stepped(stage: Stage, id: Id, dx: Int, dy: Int) -> Stage? {
  require dx != 0 or dy != 0

  piece = try stage.pieces.get(id)
  one_step = Spot { x: piece.spot.x + dx, y: piece.spot.y + dy }
  var spot = one_step
  while stage.table.holds(Piece { ..piece, spot }) {
    if stage.slid(id, spot) is some(after) { return after }
    spot = Spot { x: spot.x + dx, y: spot.y + dy }
  }

  place(stage, id, piece.item, one_step)
}
