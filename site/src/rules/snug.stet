// The order in which a thing tries the spots round the one that it wished for.
//
// A spot is snug if it's either in line with the wish or tight against an edge, both across and
// along. The nearest free spot always is, or the thing could be pushed nearer.
//
// Nearer spots come first. A tie is settled across and then along: the table's edges, then each
// piece's in turn, then the wish's own line. That's no better than another order, but a different
// one would give the same file or edit another layout. It's also what makes `nearest_spot` the
// first of `snug_spots`, so that a riser goes the same way whichever of them finds its spot.
import ./grid { crossings }
import ./items { Item }
import ./stage { Piece, Spot, Stage, gap_squared }

// Every snug spot that's free, in order. It's too slow to do for each thing in each turn.
pub fn snug_spots(stage: Stage, item: Item, wish: Spot) -> List<Spot> {
  (xs, ys) = snug_lines(stage, item, wish)
  crossings(xs, ys)
    .filter(spot => stage.has_room_for(Piece { item, spot }))
    .sorted_by(spot => gap_squared(spot, wish))
}

// Of some snug spots that are equally near, the one that `snug_spots` would have first.
pub fn first_in_tie(tied: [Spot], stage: Stage, item: Item, wish: Spot) -> Spot? {
  (xs, ys) = snug_lines(stage, item, wish)
  tied.min_by(spot => (rank(spot.x, xs), rank(spot.y, ys)))
}

// The x and the y of all the snug spots, in the order that settles a tie.
fn snug_lines(stage: Stage, item: Item, wish: Spot) -> (List<Int>, List<Int>) {
  var across: List<Int> = [0, stage.table.width], along: List<Int> = [0, stage.table.depth]
  for _, piece in stage.pieces {
    across.extend([piece.left(), piece.right()])
    along.extend([piece.front(), piece.back()])
  }

  half = item.size.width / 2
  xs = across.flat_map(edge => [edge + half, edge + half - item.size.width]) + [wish.x]
  ys = along.flat_map(edge => [edge, edge - item.size.depth]) + [wish.y]
  (xs, ys)
}

fn rank(line: Int, lines: [Int]) -> Int {
  lines.find(line) else panic("the nearest free spot is snug")
}
