// The order in which to paint things, so that nearer ones cover farther ones in the picture too.
import ./items { Id }
import ./space { Block, FinePoint, Point, on_the_way }
import ./span { Rational }
import ./stage { Stage }

pub data Solid { key id: Id, block: Block }

// Sorting by distance isn't enough, since a deep riser can start nearer than a box that hides it.
pub fn back_to_front(stage: Stage, eye: Point) -> List<Solid> {
  // Everything on the table is painted once, where it stands.
  claim are_all_of(stage, result)
  claim every later in 0..result.size {
    every earlier in 0..later {
      not may_hide(result[earlier].block, result[later].block, eye)
    }
  }

  var waiting = solids_on(stage)
  spec all = waiting
  var painted = List<Solid>()
  while not waiting.is_empty() {
    invariant is_permutation(painted + waiting, all)
    invariant every done in painted {
      every solid in waiting { not may_hide(done.block, solid.block, eye) }
    }

    next =
      waiting.find_where(solid => not waiting.any(other => may_hide(solid.block, other.block, eye)))
    painted.push(
      waiting.remove(next else panic("boxes on a table can't hide each other in a ring"))
    )
  }

  painted
}

fn solids_on(stage: Stage) -> List<Solid> {
  claim are_all_of(stage, result)

  var solids = List<Solid>()
  for id, piece in stage.pieces { solids.push(Solid { id, block: stage.block(piece) }) }
  solids
}

spec fn are_all_of(stage: Stage, solids: [Solid]) -> Bool {
  (every id: Id {
    solids.count(solid => solid.id == id) == if stage.pieces.has(id) { 1 } else { 0 }
  })
    and every solid in solids {
      stage.pieces.get(solid.id) is some(piece) and solid.block == stage.block(piece)
    }
}

// It's false if the blocks are the same, or if something flat could be slid between them with
// `first` on the side that's away from the eye.
fn may_hide(first: Block, second: Block, eye: Point) -> Bool {
  first != second
    and not is_beyond(first.left, first.right, second.left, second.right, eye.x)
    and not is_beyond(first.front, first.back, second.front, second.back, eye.y)
    and not is_beyond(first.bottom, first.top, second.bottom, second.top, eye.z)
}

fn is_beyond(low: Int, high: Int, other_low: Int, other_high: Int, eye: Int) -> Bool {
  max(other_high, eye) <= low or high <= min(other_low, eye)
}

// `may_hide` misses no block that really hides some point of another.
pub proof fn hiding_is_noticed(
  first: Block,
  second: Block,
  eye: Point,
  point: FinePoint,
  share: Rational,
) {
  require first != second, second.has(point)
  require 0 < share.over < share.under, first.has(on_the_way(eye, point, share))
  claim may_hide(first, second, eye)
}
