// Drawing, moving and resizing an overlay's area, which always stays on the screen.
import ./camera { screen_size }
import ./screen { Area }

pub type Place = Int where 0 <= it <= screen_size
pub data Corner { x: Place, y: Place }

// Anything smaller would be hard to take hold of again.
const least_side = 20

// The area with these opposite corners. It's none if that would be too small.
pub fn between(a: Corner, b: Corner) -> Area? {
  if (a.x - b.x).abs() < least_side or (a.y - b.y).abs() < least_side { return none }
  Area { left: min(a.x, b.x), top: min(a.y, b.y), right: max(a.x, b.x), bottom: max(a.y, b.y) }
}

// It stops at the edges of the screen.
pub fn shifted(area: Area, dx: Int, dy: Int) -> Area {
  claim result.right - result.left == area.right - area.left
  claim result.bottom - result.top == area.bottom - area.top

  x = dx.clamp(-area.left, screen_size - area.right)
  y = dy.clamp(-area.top, screen_size - area.bottom)
  Area { left: area.left + x, top: area.top + y, right: area.right + x, bottom: area.bottom + y }
}

// They go clockwise, so a corner's opposite is two further on.
pub fn corners(area: Area) -> List<Corner> {
  Area { left, top, right, bottom } = area
  [
    Corner { x: left, y: top },
    Corner { x: right, y: top },
    Corner { x: right, y: bottom },
    Corner { x: left, y: bottom },
  ]
}

// The smallest area at a point, so that one which is inside another can still be reached.
pub fn area_at(areas: [Area], at: Corner) -> Int? {
  List
    .filled_by(areas.size, index => index)
    .filter(
      i => areas[i].left <= at.x <= areas[i].right and areas[i].top <= at.y <= areas[i].bottom
    )
    .min_by(i => (areas[i].right - areas[i].left) * (areas[i].bottom - areas[i].top))
}
