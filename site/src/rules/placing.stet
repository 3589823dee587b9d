// Puts one item on the table, either on a given spot or as near to it as there's room.
import ./items { Id, Item }
import ./nearest { nearest_spot }
import ./snug { snug_spots }
import ./stage { Piece, Spot, Stage }

// Puts an item as near to `wish` as it can go. It's none if there's no room anywhere.
pub fn place(stage: Stage, id: Id, item: Item, wish: Spot) -> Stage? {
  claim if put(stage, id, item, wish) is some(exact) { identical(result, some(exact)) }
  claim if result is some(after) { is_only_change(stage, after, id, item) }

  if put(stage, id, item, wish) is some(after) { return after }
  if stage.pieces.has(id) { return slid_near(stage, id, item, wish) }
  put(stage, id, item, try nearest_spot(stage, item, wish, :any))
}

// Slides a piece to the first snug spot at which its load fits too. That's the nearest free spot,
// which is quick to find, unless it's a riser that would go under a product and run its load into
// that. Only then are the other spots listed.
fn slid_near(stage: Stage, id: Id, item: Item, wish: Spot) -> Stage? {
  rest = obstacles(stage, id)
  if stage.slid(id, try nearest_spot(rest, item, wish, :any)) is some(after) { return after }
  for spot in snug_spots(rest, item, wish) {
    if stage.slid(id, spot) is some(after) { return after }
  }

  none
}

// Puts an item on exactly this spot, whether or not it was on the table.
pub fn put(stage: Stage, id: Id, item: Item, spot: Spot) -> Stage? {
  claim (result is not none)
    == if stage.pieces.has(id) {
      stage.can_slide(id, spot)
    } else {
      stage.has_room_for(Piece { item, spot })
    }

  claim if result is some(after) {
    after.pieces.get(id)?.spot == spot and is_only_change(stage, after, id, item)
  }

  if stage.pieces.has(id) { return stage.slid(id, spot) }
  var after = stage
  if after.add(id, Piece { item, spot }) { after } else { none }
}

// The item is on the table afterward, and nothing else has changed but what it carries.
spec fn is_only_change(before: Stage, after: Stage, id: Id, item: Item) -> Bool {
  sliding = before.pieces.get(id)
  after.table == before.table
    and after.pieces.get(id)?.item == (sliding?.item else item)
    and (every other, _ in after.pieces { other == id or before.pieces.has(other) })
    and every other, piece in before.pieces {
      after.pieces.get(other)?.item == piece.item
        and (other == id or sliding?.carries(piece) == true or after.pieces.get(other) == piece)
    }
}

// What stays behind when a piece slides.
fn obstacles(stage: Stage, id: Id) -> Stage {
  sliding = stage.pieces.get(id) else return stage
  var rest = stage.without(id)
  for other, piece in stage.pieces {
    if sliding.carries(piece) { rest = rest.without(other) }
  }

  rest
}
