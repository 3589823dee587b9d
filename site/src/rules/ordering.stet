// Orders a turn's moves so that a crew can do them from the top.
import ./items { Id }
import ./marks { mark_under }
import ./moves { Move }
import ./stage { Stage }

// The things in `lifted` are picked up first, and held until their own moves come.
pub data Routine { lifted: List<Id>, moves: List<Move> }

// The moves keep the order that they're given in, except where one has to wait for another.
pub fn routine_for(moves: [Move], before: Stage, after: Stage) -> Routine {
  steps = steps_for(moves, before, after)
  lifted = fewest_to_lift(steps, before)
  ordered = in_order(moves, Map.of(moves, move => (move.id, steps[move.id].awaited(lifted))))
  Routine { lifted: ordered.map(move => move.id).filter(id => lifted.has(id)), moves: ordered }
}

// The riser on which a product keeps its mark, and so goes wherever that goes.
pub fn riser_ridden(id: Id, before: Stage, after: Stage) -> Id? {
  from = mark_under(try before.pieces.get(id), before)
  if from == mark_under(try after.pieces.get(id), after) { from.riser } else { none }
}

// A move waits until each thing in its way has moved or been lifted, and until its riser is in
// place.
data Step { in_the_way: List<Id>, riser: Id?, is_picked_up: Bool }

fn Step.awaited(self, lifted: Set<Id>) -> List<Id> {
  var ids = @in_the_way.filter(id => not lifted.has(id))
  if @riser is some(id) { ids.push(id) }
  ids
}

fn steps_for(moves: [Move], before: Stage, after: Stage) -> Map<Id, Step> {
  moving = Set.of(moves.map(move => move.id))
  picked_up =
    before.pieces.filter((id, _) => moving.has(id) and riser_ridden(id, before, after) is none)

  var steps = Map<Id, Step>()
  for id in moving {
    (was, piece) = (picked_up.get(id), after.pieces.get(id))
    is_riding = before.pieces.has(id) and was is none
    var in_the_way = List<Id>()
    for other, standing in picked_up {
      if other == id or is_riding { continue }
      if was?.carries(standing) == true or piece?.is_apart_from(standing) == false {
        in_the_way.push(other)
      }
    }

    riser = if piece is some(it) and after.riser_under(it) is some(base) and moving.has(base) {
      some(base)
    } else {
      none
    }

    steps[id] = Step { in_the_way, riser, is_picked_up: was is not none }
  }

  steps
}

// Starts with everything lifted, and lets go of each thing unless it would then wait for itself.
fn fewest_to_lift(steps: Map<Id, Step>, before: Stage) -> Set<Id> {
  ids = steps.keys().filter(id => steps[id].is_picked_up)
  var lifted = Set.of(ids)
  for id in ids.sorted_by(id => ease_of_holding(id, steps, before)) {
    // A riser can't be lifted with a product on it that has to leave.
    if before.riser_under(before.pieces[id]) is some(riser) and lifted.has(riser) { continue }
    _ = lifted.swap_remove(id)
    if waits_for_itself(id, steps, lifted) { lifted.add(id) }
  }

  lifted
}

// Risers come before products, so that one is only held if holding products wouldn't do.
fn ease_of_holding(id: Id, steps: Map<Id, Step>, before: Stage) -> Int {
  riser = before.pieces[id]
  if not riser.item.is_riser() { return 3 }
  load = before.pieces.filter((_, piece) => riser.carries(piece))
  if load.is_empty() { return 2 }

  // The worst is to take one from under a product that has to stay in place.
  if load.all((product, _) => steps.has(product)) { 1 } else { 0 }
}

fn waits_for_itself(id: Id, steps: Map<Id, Step>, lifted: Set<Id>) -> Bool {
  var seen = Set<Id>(), pending = steps[id].awaited(lifted)
  while pending.pop() is some(other) {
    if other == id { return true }
    if seen.has(other) { continue }
    seen.add(other)
    pending.append(steps[other].awaited(lifted))
  }

  false
}

// Takes the first move that has nothing to wait for, again and again.
fn in_order(moves: [Move], awaited: Map<Id, List<Id>>) -> List<Move> {
  var rest: List<Move> = moves, ordered = List<Move>(), done = Set<Id>()
  while not rest.is_empty() {
    at = rest.find_where(move => awaited[move.id].all(id => done.has(id)))
      else panic("enough is lifted that no move waits for itself")
    done.add(rest[at].id)
    ordered.push(rest.remove(at))
  }

  ordered
}
