// Nearer objects hide farther ones.
import ./space { Block, Face, FinePoint, Point, on_the_way }
import ./span { Condition, Rational, Span }

// Whether the straight line from `eye` to `target` passes through the block.
pub spec fn is_in_the_way(block: Block, eye: Point, target: FinePoint) -> Bool {
  any share: Rational {
    0 < share.over < share.under and block.has(on_the_way(eye, target, share))
  }
}

// Whether the block hides any part of the face, however small.
pub fn hides(block: Block, eye: Point, face: Face) -> Bool {
  claim result == any point: FinePoint { face.has(point) and is_in_the_way(block, eye, point) }

  shares = overlapping_slices(block, eye, face)
  prove every point: FinePoint, share: Rational {
    if face.has(point)
        and 0 < share.over < share.under
        and block.has(on_the_way(eye, point, share)) {
      shares.has(share)
    }
  } by {
    hidden_point_is_in_a_slice(block, eye, face, point, share)
  }

  prove every share: Rational {
    if shares.has(share) {
      any point: FinePoint { face.has(point) and is_in_the_way(block, eye, point) }
    }
  } by {
    slice_has_a_hidden_point(block, eye, face, share)
  }

  not shares.is_empty()
}

// The lines from the eye to the face fill a pyramid, and each slice of that is a smaller copy of
// the face. These are the shares of the way at which the slice overlaps the block on every axis.
fn overlapping_slices(block: Block, eye: Point, face: Face) -> Span {
  claim every share: Rational { result.has(share) == slice_overlaps(block, eye, face, share) }

  // Most things are well to one side, and a safe spot takes many of these calls.
  if block.right <= min(eye.x, face.left) or block.left >= max(eye.x, face.right) {
    return Span(0, 0)
  }

  Span(0, 1)
    .keeping(goes_over(eye.y, face.y, block.front))
    .keeping(stays_under(eye.y, face.y, block.back))
    .keeping(goes_over(eye.x, face.right, block.left))
    .keeping(stays_under(eye.x, face.left, block.right))
    .keeping(goes_over(eye.z, face.top, block.bottom))
    .keeping(stays_under(eye.z, face.bottom, block.top))
}

// The shares of the way from `start` to `end` that come to more than `limit`.
fn goes_over(start: Int, end: Int, limit: Int) -> Condition {
  Condition { slope: end - start, offset: start - limit }
}

fn stays_under(start: Int, end: Int, limit: Int) -> Condition {
  Condition { slope: start - end, offset: limit - start }
}

// The rest of this file is the proof. It multiplies through by the share's denominator.

spec fn partway(start: Int, end: Int, share: Rational) -> Int {
  start * (share.under - share.over) + end * share.over
}

spec fn slice_overlaps(block: Block, eye: Point, face: Face, share: Rational) -> Bool {
  0 < share.over < share.under
    and block.front * share.under < partway(eye.y, face.y, share) < block.back * share.under
    and block.left * share.under < partway(eye.x, face.right, share)
    and partway(eye.x, face.left, share) < block.right * share.under
    and block.bottom * share.under < partway(eye.z, face.top, share)
    and partway(eye.z, face.bottom, share) < block.top * share.under
}

proof fn hidden_point_is_in_a_slice(
  block: Block,
  eye: Point,
  face: Face,
  point: FinePoint,
  share: Rational,
) {
  require face.has(point), 0 < share.over < share.under
  require block.has(on_the_way(eye, point, share))
  claim slice_overlaps(block, eye, face, share)

  spec crossing = on_the_way(eye, point, share)
  prove crossing.y == partway(eye.y, face.y, share) * point.under

  // The crossing is between the slice's sides, and between its ends.
  prove partway(eye.x, face.left, share) * point.under < crossing.x
  prove crossing.x < partway(eye.x, face.right, share) * point.under
  prove partway(eye.z, face.bottom, share) * point.under < crossing.z
  prove crossing.z < partway(eye.z, face.top, share) * point.under
}

// The middle of the overlap is in the block, and the line through it goes on to meet the face.
proof fn slice_has_a_hidden_point(block: Block, eye: Point, face: Face, share: Rational) {
  require slice_overlaps(block, eye, face, share)
  claim any point: FinePoint { face.has(point) and is_in_the_way(block, eye, point) }

  spec x = max(partway(eye.x, face.left, share), block.left * share.under)
    + min(partway(eye.x, face.right, share), block.right * share.under)
  spec z = max(partway(eye.z, face.bottom, share), block.bottom * share.under)
    + min(partway(eye.z, face.top, share), block.top * share.under)
  spec rest = 2 * (share.under - share.over)
  spec point = FinePoint {
    x: x - eye.x * rest,
    y: face.y * 2 * share.over,
    z: z - eye.z * rest,
    under: 2 * share.over,
  }

  prove 2 * partway(eye.x, face.left, share) < x < 2 * partway(eye.x, face.right, share)

  // It's within the slice's height too, so the point is on the face.
  prove 2 * partway(eye.z, face.bottom, share) < z < 2 * partway(eye.z, face.top, share)
  prove 2 * block.left * share.under < x < 2 * block.right * share.under
  prove 2 * block.bottom * share.under < z < 2 * block.top * share.under
  spec crossing = on_the_way(eye, point, share)
  prove crossing.x == x * share.over and crossing.z == z * share.over
  prove crossing.y == 2 * partway(eye.y, face.y, share) * share.over
  prove block.has(crossing)
}
