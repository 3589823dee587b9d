// Points and boxes, in whole millimeters. As the camera sees the table, x runs from its left edge,
// y from its front edge, and z up from its top.
import ./span { Rational }

pub data Point { x: Int, y: Int, z: Int }

// The room that a product or a riser takes up.
pub data Block { left: Int, right: Int, front: Int, back: Int, bottom: Int, top: Int }
  where left < right and front < back and bottom < top

// An upright rectangle that faces the camera, such as a label.
pub data Face { left: Int, right: Int, bottom: Int, top: Int, y: Int }
  where left < right and bottom < top

// Any point at all, with each coordinate divided by `under`. Claims use these so that they cover
// the points between whole millimeters too.
pub spec data FinePoint { x: Int, y: Int, z: Int, under: Int } where under > 0

pub spec fn Block.has(self, point: FinePoint) -> Bool {
  @left * point.under < point.x < @right * point.under
    and @front * point.under < point.y < @back * point.under
    and @bottom * point.under < point.z < @top * point.under
}

pub spec fn Face.has(self, point: FinePoint) -> Bool {
  @left * point.under < point.x < @right * point.under
    and point.y == @y * point.under
    and @bottom * point.under < point.z < @top * point.under
}

// The point that's this share of the way from `eye` to `target`.
pub spec fn on_the_way(eye: Point, target: FinePoint, share: Rational) -> FinePoint {
  rest = (share.under - share.over) * target.under
  FinePoint {
    x: eye.x * rest + target.x * share.over,
    y: eye.y * rest + target.y * share.over,
    z: eye.z * rest + target.z * share.over,
    under: target.under * share.under,
  }
}
