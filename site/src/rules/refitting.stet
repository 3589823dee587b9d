// Sets a table again after a change of size, keeping products on their risers.
import ./items { Id, Item }
import ./nearest { nearest_spot }
import ./placing { place }
import ./stage { Piece, Spot, Stage, Table, can_share }

pub fn refitted(before: Stage, table: Table, items: Map<Id, Item>) -> Stage {
  require every id, was in before.pieces { items.get(id)?.is_riser() == was.item.is_riser() }
  claim result.table == table
  claim every id, piece in result.pieces { before.pieces.has(id) and items.get(id) == piece.item }

  // A product is still on its riser, unless that's off the table or has no room for it anywhere.
  claim every id, was in before.pieces {
    if before.riser_under(was) is some(base) and result.pieces.get(base) is some(riser) {
      (result.pieces.get(id) is some(piece) and riser.carries(piece))
        or is_full(riser, result, id, items[id])
    }
  }

  claim every id, was in before.pieces {
    if still_fits(id, before, table, items) { result.pieces.get(id)?.spot == was.spot }
  }

  wishes = wishes_for(before, items)
  var stage = unmoved(table, wishes)
  prove every id, wish in wishes {
    if still_fits(id, before, table, items) {
      stage.pieces.get(id) == wish.piece and if wish.riser is some(base) { stage.pieces.has(base) }
    }
  } by {
    if still_fits(id, before, table, items) {
      prove can_stay(id, table, wishes)
      if wish.riser is some(base) { prove can_stay(base, table, wishes) }
    }
  }

  make_room(edit stage, wishes)
  keep_on_risers(edit stage, wishes)
  set_down(edit stage, wishes)
  stage
}

// A thing at its new size on its old spot, where it may no longer fit, and the riser it stood on.
data Wish { piece: Piece, riser: Id?, is_resized: Bool }

fn wishes_for(before: Stage, items: Map<Id, Item>) -> Map<Id, Wish> {
  claim every id: Id { result.has(id) == (items.has(id) and before.pieces.has(id)) }
  claim every id, wish in result {
    was = before.pieces[id]
    wish.piece == Piece { ..was, item: items[id] } and wish.riser == before.riser_under(was)
  }

  var wishes = Map<Id, Wish>()
  for id, item in items {
    was = before.pieces.get(id) else continue
    piece = Piece { ..was, item }
    wishes[id] = Wish { piece, riser: before.riser_under(was), is_resized: piece != was }
  }

  wishes
}

// Whatever can stay where it is. Of two things that clash on the table, that's the earlier.
fn unmoved(table: Table, wishes: Map<Id, Wish>) -> Stage {
  proved require are_sound(wishes)
  claim result.table == table
  claim every id, piece in result.pieces {
    wishes.get(id) is some(wish) and wish.piece == piece and not has_lost_its_place(id, wishes)
  }

  claim every id, _ in wishes {
    if can_stay(id, table, wishes) { result.pieces.has(id) }
  }

  var stage = Stage(table)
  for id, wish in wishes {
    invariant stage.table == table
    invariant every done, piece in stage.pieces {
      not _rest.has(done)
        and wishes.get(done) is some(it)
        and it.piece == piece
        and not has_lost_its_place(done, wishes)
    }

    invariant every done, _ in wishes {
      if not _rest.has(done) and can_stay(done, table, wishes) { stage.pieces.has(done) }
    }

    if not has_lost_its_place(id, wishes) { _ = stage.add(id, wish.piece) }
  }

  stage
}

// Whether a product on a riser now hangs over its edge, or has grown into something.
fn has_lost_its_place(id: Id, wishes: Map<Id, Wish>) -> Bool {
  Wish { piece, riser, is_resized } = wishes[id]
  base = riser else return false
  not wishes[base].piece.carries(piece)
    or (is_resized and wishes.any((other, it) => other != id and not can_share(piece, it.piece)))
}

// Finds new spots for the things that stood on the table itself, and couldn't stay.
fn make_room(edit stage: Stage, wishes: Map<Id, Wish>) {
  proved require are_sound(wishes), is_orderly(stage, wishes)
  claim is_orderly(stage, wishes) and keeps_what_stays(old stage, stage, wishes)

  for id, wish in wishes {
    invariant is_orderly(stage, wishes) and keeps_what_stays(old stage, stage, wishes)

    if stage.pieces.has(id) or wish.riser is not none { continue }
    if wish.piece.item.is_riser() {
      move_riser(edit stage, id, wishes)
    } else {
      add_nearest(edit stage, id, wish.piece)
    }
  }
}

// A riser takes its products to the nearest spot that's bare, so that it goes under no others.
fn move_riser(edit stage: Stage, id: Id, wishes: Map<Id, Wish>) {
  proved require are_sound(wishes), is_orderly(stage, wishes)
  proved require wishes.has(id), wishes[id].riser is none, not stage.pieces.has(id)
  claim is_orderly(stage, wishes) and stage.table == old stage.table
  claim every other, piece in old stage.pieces {
    wishes[other].riser == id or stage.pieces.get(other) == piece
  }

  var rest = stage
  for other, wish in wishes {
    invariant rest.table == stage.table
    invariant every it: Id {
      rest.pieces.get(it)
        == if wishes.get(it)?.riser == id and not _rest.has(it) {
          none
        } else {
          stage.pieces.get(it)
        }
    }

    if wish.riser == id { rest = rest.without(other) }
  }

  from = wishes[id].piece
  riser = Piece { ..from, spot: nearest_spot(rest, from.item, from.spot, :bare) else return }
  if not rest.add(id, riser) { panic("the spot is bare") }
  for other, wish in wishes {
    invariant is_orderly(rest, wishes)
      and rest.table == stage.table
      and rest.pieces.get(id) == riser
    invariant every it, piece in stage.pieces {
      wishes[it].riser == id or rest.pieces.get(it) == piece
    }

    if wish.riser == id and from.carries(wish.piece) {
      _ = rest.add(other, wish.piece.shifted(from.spot, riser.spot))
    }
  }

  stage = rest
}

// A product that has lost its place on a riser goes to the nearest one there that's free.
fn keep_on_risers(edit stage: Stage, wishes: Map<Id, Wish>) {
  proved require are_sound(wishes), is_orderly(stage, wishes)
  claim is_orderly(stage, wishes) and only_adds_products(old stage, stage, wishes)
  claim every id, _ in wishes { stage.pieces.has(id) or is_shut_out(id, stage, wishes) }

  for id, wish in wishes {
    invariant is_orderly(stage, wishes) and only_adds_products(old stage, stage, wishes)
    invariant every done, _ in wishes {
      _rest.has(done) or stage.pieces.has(done) or is_shut_out(done, stage, wishes)
    }

    if stage.pieces.has(id) { continue }
    base = wish.riser else continue
    riser = stage.pieces.get(base) else continue
    home = wish.piece.shifted(wishes[base].piece.spot, riser.spot)
    spot = nearest_spot(stage, home.item, home.spot, :on(riser)) else continue
    _ = stage.add(id, Piece { ..home, spot })
  }
}

// Finds spots for the products that have lost their risers. Those that can keep theirs go first.
fn set_down(edit stage: Stage, wishes: Map<Id, Wish>) {
  claim only_adds_products(old stage, stage, wishes)

  for id, wish in wishes {
    invariant only_adds_products(old stage, stage, wishes)

    if wish.riser is not none { _ = stage.add(id, wish.piece) }
  }

  for id, wish in wishes {
    invariant only_adds_products(old stage, stage, wishes)

    if wish.riser is not none and not stage.pieces.has(id) {
      add_nearest(edit stage, id, wish.piece)
    }
  }
}

fn add_nearest(edit stage: Stage, id: Id, piece: Piece) {
  if place(stage, id, piece.item, piece.spot) is some(after) { stage = after }
}

// The rest of this file is for the claims.

// Wherever this item stood on the riser, something else would be in its way.
spec fn is_full(riser: Piece, stage: Stage, id: Id, item: Item) -> Bool {
  every spot: Spot {
    if riser.carries(Piece { item, spot }) {
      any other, piece in stage.pieces {
        other != id and not can_share(Piece { item, spot }, piece)
      }
    }
  }
}

// A product on a riser only fits if it's still wholly on that riser, and the riser fits too.
spec fn still_fits(id: Id, before: Stage, table: Table, items: Map<Id, Item>) -> Bool {
  was = before.pieces.get(id) else return false
  is_unobstructed(id, before, table, items)
    and if before.riser_under(was) is some(base) {
      is_unobstructed(base, before, table, items)
        and Piece { ..before.pieces[base], item: items[base] }.carries(Piece {
          ..was,
          item: items[id],
        })
    }
}

// At the new sizes and the old spots, it's on the table, and clashes with nothing but its own load.
spec fn is_unobstructed(id: Id, before: Stage, table: Table, items: Map<Id, Item>) -> Bool {
  was = before.pieces.get(id) else return false
  own = items.get(id) else return false
  piece = Piece { ..was, item: own }
  table.holds(piece) and every other, it in before.pieces {
    if other != id and not was.carries(it) and items.get(other) is some(item) {
      can_share(piece, Piece { ..it, item })
    }
  }
}

// Only products stood on things, and those things stood on the table.
spec fn are_sound(wishes: Map<Id, Wish>) -> Bool {
  every _, wish in wishes {
    if wish.riser is some(base) {
      not wish.piece.item.is_riser()
        and wishes.get(base) is some(it)
        and it.riser is none
        and it.piece.item.is_riser()
    }
  }
}

spec fn can_stay(id: Id, table: Table, wishes: Map<Id, Wish>) -> Bool {
  wish = wishes.get(id) else return false
  table.holds(wish.piece)
    and (if wish.riser is some(base) { wishes.get(base)?.piece.carries(wish.piece) == true })
    and every other, it in wishes {
      other == id or it.riser == id or can_share(wish.piece, it.piece)
    }
}

// Everything is at its new size, and no product is on the table beside the riser that it stood on.
spec fn is_orderly(stage: Stage, wishes: Map<Id, Wish>) -> Bool {
  every id, piece in stage.pieces {
    wishes.get(id) is some(wish)
      and wish.piece.item == piece.item
      and if wish.riser is some(base) and stage.pieces.get(base) is some(riser) {
        riser.carries(piece)
      }
  }
}

spec fn keeps_what_stays(before: Stage, after: Stage, wishes: Map<Id, Wish>) -> Bool {
  after.table == before.table and every id, piece in before.pieces {
    (wishes.get(id)?.riser is some(base) and not before.pieces.has(base))
      or after.pieces.get(id) == piece
  }
}

spec fn only_adds_products(before: Stage, after: Stage, wishes: Map<Id, Wish>) -> Bool {
  after.table == before.table
    and (every id, piece in before.pieces { after.pieces.get(id) == piece })
    and every id, piece in after.pieces {
      before.pieces.has(id)
        or (wishes.get(id) is some(wish)
          and wish.riser is not none
          and wish.piece.item == piece.item)
    }
}

// If the riser that it stood on is on the table, that has no room for it.
spec fn is_shut_out(id: Id, stage: Stage, wishes: Map<Id, Wish>) -> Bool {
  if wishes.get(id) is some(wish)
      and wish.riser is some(base)
      and stage.pieces.get(base) is some(riser) {
    is_full(riser, stage, id, wish.piece.item)
  }
}
