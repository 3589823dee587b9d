// Each move list contains exactly the items whose positions change.
import ./items { Id }
import ./stage { Spot, Stage }

// Height is part of a position, so a product that gets a riser under it has moved.
pub data Position { spot: Spot, elevation: Int }

// A position is none while the item is off the table.
pub data Move { key id: Id, from: Position?, to: Position? }

pub fn position(stage: Stage, id: Id) -> Position? {
  claim (result is none) == not stage.pieces.has(id)
  claim if result is some(place) {
    place.spot == stage.pieces[id].spot and place.elevation == stage.block(stage.pieces[id]).bottom
  }

  piece = try stage.pieces.get(id)
  Position { spot: piece.spot, elevation: stage.elevation(piece) }
}

pub fn moves_between(before: Stage, after: Stage) -> List<Move> {
  claim are_the_changes(result, before, after)

  var moves = List<Move>()
  ids = on_either(before, after)
  for id in ids {
    invariant every other: Id {
      moves.count(move => move.id == other)
        == if _rest.has(other) or position(before, other) == position(after, other) { 0 } else { 1 }
    }

    (from, to) = (position(before, id), position(after, id))
    if from != to { moves.push(Move { id, from, to }) }
  }

  moves.sort_by(move => Int(phase_of(move, after)))
  moves
}

// Each item whose position changes is listed once, with where it was and where it goes, and no
// other item is listed.
pub spec fn are_the_changes(moves: [Move], before: Stage, after: Stage) -> Bool {
  (every id: Id {
    moves.count(move => move.id == id)
      == if position(before, id) == position(after, id) { 0 } else { 1 }
  })
    and every move in moves {
      move.from == position(before, move.id) and move.to == position(after, move.id)
    }
}

fn on_either(before: Stage, after: Stage) -> Set<Id> {
  claim every id: Id {
    result.has(id) == (before.pieces.has(id) or after.pieces.has(id))
  }

  Set.of(before.pieces.keys() + after.pieces.keys())
}

// Moves are made in this order, unless one is in another's way.
type Phase = clear_risers | clear_table | set_risers | set_products

fn phase_of(move: Move, after: Stage) -> Phase {
  piece = after.pieces.get(move.id)
    else return if move.from?.elevation == 0 { :clear_table } else { :clear_risers }
  if piece.item.is_riser() { :set_risers } else { :set_products }
}
