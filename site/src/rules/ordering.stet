// Orders a turn's moves so that a crew can do them from the top.
import ./items { Id }
import ./marks { mark_under }
import ./moves { Move }
import ./stage { Piece, Stage }

// The things in `lifted` are picked up first, and stay lifted until their own moves come.
pub data Routine { lifted: List<Id>, moves: List<Move> }

// The moves keep the order that they're given in, except where one has to wait for another.
pub fn routine_for(moves: [Move], before: Stage, after: Stage) -> Routine {
  claim is_permutation(result.moves, moves)
  claim can_be_followed(result.lifted, result.moves, before, after)

  steps = steps_for(moves, before, after)
  to_lift = fewest_to_lift(steps, before)
  ordered = in_order(moves, steps, to_lift)
  lifted = ordered.map(move => move.id).filter(id => to_lift.has(id))
  prove every id: Id { is_listed(id, ordered) == is_listed(id, moves) }
  prove every at, move in ordered {
    can_be_done(move.id, ordered[..at], lifted, ordered, before, after)
  } by {
    waiting_is_enough(move.id, ordered[..at], lifted, ordered, steps, to_lift, before, after)
  }

  Routine { lifted, moves: ordered }
}

// The riser on which a product keeps its mark, and so goes wherever that goes.
pub fn riser_ridden(id: Id, before: Stage, after: Stage) -> Id? {
  claim if result is some(riser) {
    (was, piece) = (before.pieces[id], after.pieces[id])
    (start, end) = (before.pieces[riser], after.pieces[riser])
    start.carries(was)
      and end.carries(piece)
      and was.spot.x - start.left() == piece.spot.x - end.left()
      and was.spot.y - start.front() == piece.spot.y - end.front()
  }

  from = mark_under(try before.pieces.get(id), before)
  if from == mark_under(try after.pieces.get(id), after) { from.riser } else { none }
}

// A move waits until each thing in its way has moved or been lifted, and until its riser is in
// place. A thing isn't picked up if it rides along, or comes from off the table.
data Step { in_the_way: List<Id>, riser: Id?, is_picked_up: Bool }

fn Step.awaited(self, lifted: Set<Id>) -> List<Id> {
  claim every id: Id {
    result.has(id) == (@riser == id or (@in_the_way.has(id) and not lifted.has(id)))
  }

  var ids = @in_the_way.filter(id => not lifted.has(id))
  if @riser is some(id) { ids.push(id) }
  ids
}

fn steps_for(moves: [Move], before: Stage, after: Stage) -> Map<Id, Step> {
  claim every id: Id { result.has(id) == is_listed(id, moves) }
  claim every id, step in result { is_step_for(step, id, moves, before, after) }

  moving = Set.of(moves.map(move => move.id))
  picked_up =
    before.pieces.filter((id, _) => moving.has(id) and riser_ridden(id, before, after) is none)

  var steps = Map<Id, Step>()
  for id in moving {
    invariant every it: Id { steps.has(it) == (moving.has(it) and not _rest.has(it)) }
    invariant every it, step in steps { is_step_for(step, it, moves, before, after) }

    (was, piece) = (before.pieces.get(id), after.pieces.get(id))
    is_riding = riser_ridden(id, before, after) is not none
    in_the_way = picked_up
      .filter((other, it) => other != id and not is_riding and obstructs(it, was, piece))
      .keys()
    riser = if piece is some(it) and after.riser_under(it) is some(base) and moving.has(base) {
      some(base)
    } else {
      none
    }

    step = Step { in_the_way, riser, is_picked_up: picked_up.has(id) }
    prove is_step_for(step, id, moves, before, after)
    steps[id] = step
  }

  steps
}

// Whether one thing stands on another that's picked up, or where that's set down.
fn obstructs(standing: Piece, from: read Piece?, to: read Piece?) -> Bool {
  from?.carries(standing) == true or to?.is_apart_from(standing) == false
}

// Starts with everything lifted, and lets go of each thing unless it would then wait for itself.
// The most awkward things get that chance first.
fn fewest_to_lift(steps: Map<Id, Step>, before: Stage) -> Set<Id> {
  claim can_all_be_lifted(result, steps, before)

  ids = steps.keys().filter(id => steps[id].is_picked_up)
  var lifted = Set.of(ids)
  for id in ids.sorted_by(id => Int(burden_of(id, steps, before))) {
    invariant can_all_be_lifted(lifted, steps, before)

    // A riser can't be lifted with a product on it that has to leave.
    if before.riser_under(before.pieces[id]) is some(riser) and lifted.has(riser) { continue }
    if lifted.swap_remove(id) and waits_for_itself(id, steps, lifted) { lifted.add(id) }
  }

  lifted
}

// What the crew might have to lift, from the most awkward to the least. So a riser is only lifted
// if lifting products wouldn't do.
type Burden = riser_whose_product_stays | loaded_riser | bare_riser | product

fn burden_of(id: Id, steps: Map<Id, Step>, before: Stage) -> Burden {
  thing = before.pieces[id]
  if not thing.item.is_riser() { return :product }
  load = before.pieces.filter((_, piece) => thing.carries(piece))
  if load.is_empty() { return :bare_riser }
  if load.all((product, _) => steps.has(product)) {
    :loaded_riser
  } else {
    :riser_whose_product_stays
  }
}

fn waits_for_itself(id: Id, steps: Map<Id, Step>, lifted: Set<Id>) -> Bool {
  var seen = Set<Id>(), pending = steps[id].awaited(lifted)
  while pending.pop() is some(other) {
    if other == id { return true }
    if seen.has(other) { continue }
    seen.add(other)
    pending.append(steps[other].awaited(lifted))
  }

  false
}

// Takes the first move that has nothing to wait for, again and again.
fn in_order(moves: [Move], steps: Map<Id, Step>, lifted: Set<Id>) -> List<Move> {
  claim is_permutation(result, moves)
  claim every at, move in result { is_ready(steps[move.id], result[..at], lifted) }

  var rest: List<Move> = moves, ordered = List<Move>(), done = Set<Id>()
  while not rest.is_empty() {
    invariant is_permutation(ordered + rest, moves)
    invariant every id in done { is_listed(id, ordered) }
    invariant every index, move in ordered { is_ready(steps[move.id], ordered[..index], lifted) }

    at = rest.find_where(move => steps[move.id].awaited(lifted).all(id => done.has(id)))
      else panic("enough is lifted that no move waits for itself")
    move = rest.remove(at)
    prove is_ready(steps[move.id], ordered, lifted)
    done.add(move.id)
    ordered.push(move)
  }

  ordered
}

// The rest of this file is for the claims.

pub spec fn can_be_followed(lifted: [Id], moves: [Move], before: Stage, after: Stage) -> Bool {
  (every id in lifted { is_listed(id, moves) and before.pieces.has(id) })
    and every at, move in moves {
      can_be_done(move.id, moves[..at], lifted, moves, before, after)
    }
}

spec fn can_be_done(
  id: Id,
  done: [Move],
  lifted: [Id],
  moves: [Move],
  before: Stage,
  after: Stage,
) -> Bool {
  has_a_free_place(id, done, lifted, moves, before, after)
    and is_unloaded(id, if lifted.has(id) { done[..0] } else { done }, lifted, moves, before, after)
    and has_its_riser(id, done, moves, after)
}

spec fn is_listed(id: Id, moves: [Move]) -> Bool { moves.any(move => move.id == id) }

// Nothing is set down where a thing that has yet to move still stands. A product that rides along
// is moved, or lifted, when its riser is.
spec fn has_a_free_place(
  id: Id,
  done: [Move],
  lifted: [Id],
  moves: [Move],
  before: Stage,
  after: Stage,
) -> Bool {
  piece = after.pieces.get(id) else return true
  riser_ridden(id, before, after) is not none or every other, standing in before.pieces {
    carrier = riser_ridden(other, before, after) else other
    if carrier != id
        and is_listed(carrier, moves)
        and not is_listed(carrier, done)
        and not lifted.has(carrier) {
      piece.is_apart_from(standing)
    }
  }
}

// A product that moves has left its riser by the time that's picked up, unless it rides along.
spec fn is_unloaded(
  id: Id,
  done: [Move],
  lifted: [Id],
  moves: [Move],
  before: Stage,
  after: Stage,
) -> Bool {
  riser = before.pieces.get(id) else return true
  every product, piece in before.pieces {
    if riser.carries(piece) and is_listed(product, moves) {
      is_listed(product, done) or lifted.has(product) or riser_ridden(product, before, after) == id
    }
  }
}

// A riser is in place before a product is put on it.
spec fn has_its_riser(id: Id, done: [Move], moves: [Move], after: Stage) -> Bool {
  piece = after.pieces.get(id) else return true
  every base, riser in after.pieces {
    if riser.carries(piece) and is_listed(base, moves) { is_listed(base, done) }
  }
}

spec fn is_step_for(step: Step, id: Id, moves: [Move], before: Stage, after: Stage) -> Bool {
  step.is_picked_up == (before.pieces.has(id) and riser_ridden(id, before, after) is none)
    and (every other, standing in before.pieces {
      if other != id
          and is_listed(other, moves)
          and riser_ridden(other, before, after) is none
          and riser_ridden(id, before, after) is none
          and obstructs(standing, before.pieces.get(id), after.pieces.get(id)) {
        step.in_the_way.has(other)
      }
    })
    and every base, riser in after.pieces {
      if is_listed(base, moves) and after.pieces.get(id) is some(piece) and riser.carries(piece) {
        step.riser == base
      }
    }
}

spec fn is_ready(step: Step, done: [Move], lifted: Set<Id>) -> Bool {
  (every id in step.in_the_way { lifted.has(id) or is_listed(id, done) })
    and if step.riser is some(id) { is_listed(id, done) }
}

spec fn can_all_be_lifted(lifted: Set<Id>, steps: Map<Id, Step>, before: Stage) -> Bool {
  (every id in lifted { steps.get(id)?.is_picked_up == true })
    and every id, piece in before.pieces {
      if steps.get(id)?.is_picked_up == true
          and before.riser_under(piece) is some(riser)
          and lifted.has(riser) {
        lifted.has(id)
      }
    }
}

proof fn waiting_is_enough(
  id: Id,
  done: [Move],
  lifted: [Id],
  moves: [Move],
  steps: Map<Id, Step>,
  to_lift: Set<Id>,
  before: Stage,
  after: Stage,
) {
  require every it: Id {
    steps.has(it) == is_listed(it, moves) and lifted.has(it) == to_lift.has(it)
  }

  require every it, step in steps { is_step_for(step, it, moves, before, after) }
  require can_all_be_lifted(to_lift, steps, before),
    steps.has(id),
    is_ready(steps[id], done, to_lift)
  claim can_be_done(id, done, lifted, moves, before, after)

  prove has_a_free_place(id, done, lifted, moves, before, after)
  prove is_unloaded(id, done, lifted, moves, before, after)
  prove if lifted.has(id) { is_unloaded(id, done[..0], lifted, moves, before, after) }
  prove has_its_riser(id, done, moves, after)
}
