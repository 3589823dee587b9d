// A product that keeps its position has no move, but the riser that it stands on may have one.
import ./items { Id }
import ./moves { Move, are_the_changes, position }
import ./ordering { can_be_followed, riser_ridden }
import ./stage { Stage }

// A product is left in place while its riser slides beneath it. If that's taken from under it, it's
// held until this riser is there, which may be the same one coming back.
pub type Care = leave | hold(until: Id)

// What the crew does with each product that stays where it is, when it moves or lifts this riser.
pub fn care_for_load(riser: Id, is_lifted: Bool, before: Stage, after: Stage) -> Map<Id, Care> {
  claim every id: Id {
    result.has(id) == (stands_on(id, riser, before) and position(before, id) == position(after, id))
  }

  claim every id, care in result {
    slides = not is_lifted and stands_on(id, riser, after)
    match care {
      :leave => slides
      :hold(next) => not slides and stands_on(id, next, after)
    }
  }

  var cares = Map<Id, Care>()
  for id, _ in before.pieces {
    if not stands_on(id, riser, before) or position(before, id) != position(after, id) { continue }
    next = after.riser_under(after.pieces[id]) else panic("it's still as high as a riser")
    cares[id] = if next == riser and not is_lifted { :leave } else { :hold(next) }
  }

  cares
}

fn stands_on(id: Id, riser: Id, stage: Stage) -> Bool {
  stage.pieces.get(id) is some(piece) and stage.pieces.get(riser)?.carries(piece) == true
}

// Whenever the crew takes a riser from under a product, it has been told to move, lift or hold that
// product. The riser that ends a hold is still to come.
pub proof fn nothing_is_left_in_midair(
  product: Id,
  at: Int,
  lifted: [Id],
  moves: [Move],
  before: Stage,
  after: Stage,
) {
  require are_the_changes(moves, before, after), can_be_followed(lifted, moves, before, after)
  require every id, was in before.pieces {
    if after.pieces.get(id) is some(piece) { piece.item == was.item }
  }

  require 0 <= at < moves.size, stands_on(product, moves[at].id, before)

  spec riser = moves[at].id
  spec taken_at = if lifted.has(riser) { 0 } else { at }
  claim if care_for_load(riser, lifted.has(riser), before, after) returns cares {
    match cares.get(product) {
      none => lifted.has(product)
        or moves[..taken_at].any(move => move.id == product)
        or riser_ridden(product, before, after) == riser
      some(:leave) => not lifted.has(riser) and stands_on(product, riser, after)
      some(:hold(next)) =>
        stands_on(product, next, after) and moves[taken_at..].any(move => move.id == next)
    }
  }

  if position(before, product) == position(after, product)
      and after.riser_under(after.pieces[product]) is some(next)
      and next != riser {
    // The two risers overlap, so the next one has to move, and can't be set down until this has
    // gone.
    prove not after.pieces[next].is_apart_from(before.pieces[riser])
    prove position(before, next) != position(after, next)
    prove moves.any(move => move.id == next)
    prove every earlier in 0..at { moves[earlier].id != riser }
    prove riser_ridden(next, before, after) is none and riser_ridden(riser, before, after) is none
    prove every earlier in 0..taken_at { moves[earlier].id != next }
  }
}
