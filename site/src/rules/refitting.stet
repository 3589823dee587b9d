// Sets a table again after a change of size, keeping products on their risers.
import ./items { Id, Item }
import ./placing { place, snug_spots }
import ./stage { Piece, Stage, Table, can_share }

pub fn refitted(before: Stage, table: Table, items: Map<Id, Item>) -> Stage {
  wishes = at_new_sizes(before, items)
  var stage = unmoved(before, table, wishes)
  make_room(edit stage, before, wishes)
  keep_on_risers(edit stage, before, wishes)

  // The products that have lost their risers are left. Those that can keep their spots go first.
  for id, wish in wishes { _ = stage.add(id, wish) }
  for id, wish in wishes {
    if not wish.item.is_riser() { add_product(edit stage, id, wish) }
  }

  stage
}

// Each thing on its old spot, where it may no longer fit.
fn at_new_sizes(before: Stage, items: Map<Id, Item>) -> Map<Id, Piece> {
  var wishes = Map<Id, Piece>()
  for id, item in items {
    if before.pieces.get(id) is some(was) { wishes[id] = Piece { item, spot: was.spot } }
  }

  wishes
}

// Whatever can stay where it is. Of two things that clash on the table, that's the earlier.
fn unmoved(before: Stage, table: Table, wishes: Map<Id, Piece>) -> Stage {
  var stage = Stage(table)
  for id, wish in wishes {
    if not has_lost_its_place(id, before, wishes) { _ = stage.add(id, wish) }
  }

  stage
}

// Whether a product on a riser now hangs over its edge, or has grown into something.
fn has_lost_its_place(id: Id, before: Stage, wishes: Map<Id, Piece>) -> Bool {
  (was, wish) = (before.pieces[id], wishes[id])
  riser = before.riser_under(was) else return false
  not wishes[riser].carries(wish)
    or (wish != was and wishes.any((other, it) => other != id and not can_share(wish, it)))
}

// Finds new spots for the things that stood on the table itself, and couldn't stay.
fn make_room(edit stage: Stage, before: Stage, wishes: Map<Id, Piece>) {
  for id, wish in wishes {
    if stage.pieces.has(id) or before.riser_under(before.pieces[id]) is not none { continue }
    if wish.item.is_riser() {
      load = wishes.filter((product, _) => before.pieces[id].carries(before.pieces[product]))
      add_riser(edit stage, id, wish, load)
    } else {
      add_product(edit stage, id, wish)
    }
  }
}

// A riser takes its load to the nearest spot that's bare, so that it goes under no other product.
fn add_riser(edit stage: Stage, id: Id, wish: Piece, load: Map<Id, Piece>) {
  var rest = copy stage
  for product, _ in load { rest = rest.without(product) }

  risers = snug_spots(rest, wish.item, wish.spot).map(spot => Piece { ..wish, spot })
  riser =
    risers.first_where(it => rest.pieces.all((_, other) => it.is_apart_from(other))) else return
  _ = rest.add(id, riser)
  for product, piece in load {
    if wish.carries(piece) { _ = rest.add(product, piece.shifted(wish.spot, riser.spot)) }
  }

  stage = rest
}

// A product that has lost its place on a riser goes to the nearest one there that's free.
fn keep_on_risers(edit stage: Stage, before: Stage, wishes: Map<Id, Piece>) {
  for id, wish in wishes {
    if stage.pieces.has(id) { continue }
    base = before.riser_under(before.pieces[id]) else continue
    riser = stage.pieces.get(base) else continue
    home = wish.shifted(wishes[base].spot, riser.spot).spot
    places = snug_spots(stage, wish.item, home).map(spot => Piece { ..wish, spot })
    _ = stage.add(id, places.first_where(it => riser.carries(it)) else continue)
  }
}

fn add_product(edit stage: Stage, id: Id, wish: Piece) {
  if stage.pieces.has(id) { return }
  if place(stage, id, wish.item, wish.spot) is some(after) { stage = after }
}
