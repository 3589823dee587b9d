// Finds room for things. This only proposes spots, and a Stage decides whether they'll do.
import ./items { Id, Item }
import ./nearest { nearest_spot, snug_lines }
import ./stage { Extent, Piece, Spot, Stage, Table, can_share, gap_squared }

// Puts an item as near to `wish` as it can go. It's none if there's no room anywhere.
pub fn place(stage: Stage, id: Id, item: Item, wish: Spot) -> Stage? {
  claim if put(stage, id, item, wish) is some(exact) { identical(result, some(exact)) }
  claim if result is some(after) { is_only_change(stage, after, id, item) }

  if put(stage, id, item, wish) is some(after) { return after }
  rest = obstacles(stage, id)
  if put(stage, id, item, try nearest_spot(rest, item, wish, :any)) is some(after) { return after }

  // The riser would fit there, but its load would run into a product that it went under.
  for spot in snug_spots(rest, item, wish) {
    if put(stage, id, item, spot) is some(after) { return after }
  }

  none
}

// Puts an item on exactly this spot, whether or not it was on the table.
pub fn put(stage: Stage, id: Id, item: Item, spot: Spot) -> Stage? {
  claim (result is not none)
    == if stage.pieces.has(id) {
      stage.can_slide(id, spot)
    } else {
      stage.has_room_for(Piece { item, spot })
    }

  claim if result is some(after) {
    after.pieces.get(id)?.spot == spot and is_only_change(stage, after, id, item)
  }

  if stage.pieces.has(id) { return stage.slid(id, spot) }
  var after = stage
  if after.add(id, Piece { item, spot }) { after } else { none }
}

// The item is on the table afterward, and nothing else has changed but what it carries.
spec fn is_only_change(before: Stage, after: Stage, id: Id, item: Item) -> Bool {
  held = before.pieces.get(id)
  after.table == before.table
    and after.pieces.get(id)?.item == (held?.item else item)
    and (every other, _ in after.pieces { other == id or before.pieces.has(other) })
    and every other, piece in before.pieces {
      after.pieces.get(other)?.item == piece.item
        and (other == id or held?.carries(piece) == true or after.pieces.get(other) == piece)
    }
}

// What stays behind when a piece is picked up.
fn obstacles(stage: Stage, id: Id) -> Stage {
  held = stage.pieces.get(id) else return stage
  var rest = stage.without(id)
  for other, piece in stage.pieces {
    if held.carries(piece) { rest = rest.without(other) }
  }

  rest
}

// Every snug spot that's free, nearest first. It's too slow to do for each thing in each turn.
fn snug_spots(stage: Stage, item: Item, wish: Spot) -> List<Spot> {
  (xs, ys) = snug_lines(stage, item, wish)
  crossings(xs, ys)
    .filter(spot => stage.has_room_for(Piece { item, spot }))
    .sorted_by(spot => gap_squared(spot, wish))
}

// Every spot at whole centimeters from the table's front left corner.
pub fn whole_centimeters(table: Table) -> List<Spot> {
  claim every spot: Spot { result.has(spot) == is_at_whole_centimeters(spot, table) }

  crossings(tens_up_to(table.width), tens_up_to(table.depth))
}

pub spec fn is_at_whole_centimeters(spot: Spot, table: Table) -> Bool {
  0 <= spot.x <= table.width
    and spot.x % 10 == 0
    and 0 <= spot.y <= table.depth
    and spot.y % 10 == 0
}

fn tens_up_to(limit: Extent) -> List<Int> {
  claim every n: Int { result.has(n) == (0 <= n <= limit and n % 10 == 0) }

  tens = List.filled_by(limit / 10 + 1, step => step * 10)
  prove every n in 0..=limit {
    if n % 10 == 0 { tens.has(n) }
  } by {
    prove tens[n / 10] == n / 10 * 10
  }

  tens
}

fn crossings(xs: [Int], ys: [Int]) -> List<Spot> {
  claim every spot: Spot { result.has(spot) == (xs.has(spot.x) and ys.has(spot.y)) }

  var spots = List<Spot>()
  for x in xs { spots.append(ys.map(y => Spot { x, y })) }

  spots
}

// Sets a table. Whatever no longer fits at its spot, as after something has been measured again,
// goes to the nearest one that's free, or stays off if there's none.
pub fn set_table(table: Table, items: Map<Id, Item>, spots: Map<Id, Spot>) -> Stage {
  claim is_set_from(result, table, items, spots)

  var stage = Stage(table)
  for id, item in items {
    invariant stage.table == table
    invariant every done, piece in stage.pieces {
      not _rest.has(done) and items.get(done) == piece.item and spots.get(done) == piece.spot
    }

    invariant every done, _ in items {
      if not _rest.has(done) and fits(done, table, items, spots) { stage.pieces.has(done) }
    }

    _ = stage.add(id, Piece { item, spot: spots.get(id) else continue })
  }

  for id, item in items {
    invariant is_set_from(stage, table, items, spots)

    if stage.pieces.has(id) { continue }
    if place(stage, id, item, spots.get(id) else continue) is some(after) { stage = after }
  }

  stage
}

// The stage has only items that have spots, at their present sizes, and each one that fits at its
// spot is exactly there.
pub spec fn is_set_from(
  stage: Stage,
  table: Table,
  items: Map<Id, Item>,
  spots: Map<Id, Spot>,
) -> Bool {
  stage.table == table
    and (every id, piece in stage.pieces { items.get(id) == piece.item and spots.has(id) })
    and every id, _ in items {
      if fits(id, table, items, spots) { stage.pieces.get(id)?.spot == spots.get(id) }
    }
}

// The item has a spot, where it's on the table and clashes with no other item at its own spot.
pub spec fn fits(id: Id, table: Table, items: Map<Id, Item>, spots: Map<Id, Spot>) -> Bool {
  own = items.get(id) else return false
  wish = spots.get(id) else return false
  piece = Piece { item: own, spot: wish }
  table.holds(piece) and every other, item in items {
    if other != id and spots.get(other) is some(spot) { can_share(piece, Piece { item, spot }) }
  }
}

// Whether something stands on this point of the table.
pub fn is_covered(stage: Stage, x: Int, y: Int) -> Bool {
  stage.pieces.any((_, it) => it.left() <= x <= it.right() and it.front() <= y <= it.back())
}

const grid = 5

// A dragged item is drawn to a tape mark that's within `reach`, which saves a mark and often a
// move. Otherwise it keeps to half centimeters.
pub fn snapped(wish: Spot, marks: [Spot], reach: Int) -> Spot {
  nearest = marks.min_by(mark => gap_squared(mark, wish))
  if nearest is some(mark) and gap_squared(mark, wish) <= reach * reach { return mark }
  Spot {
    x: (wish.x + grid / 2).floor_div(grid) * grid,
    y: (wish.y + grid / 2).floor_div(grid) * grid,
  }
}

// Moves a piece by a step, or by as many as it takes to get past something or up onto a riser.
pub fn stepped(stage: Stage, id: Id, dx: Int, dy: Int) -> Stage? {
  require dx != 0 or dy != 0

  piece = try stage.pieces.get(id)
  one_step = Spot { x: piece.spot.x + dx, y: piece.spot.y + dy }
  var spot = one_step
  while stage.table.holds(Piece { ..piece, spot }) {
    if stage.slid(id, spot) is some(after) { return after }
    spot = Spot { x: spot.x + dx, y: spot.y + dy }
  }

  place(stage, id, piece.item, one_step)
}
