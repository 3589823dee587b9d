// Which parts of the tabletop stay visible on every chosen phone. This is a guide for the eye, and
// no verdict rests on it, so it works in floating point, one thin strip of the table at a time.
import ./camera { Camera, Projection, screen_middle, screen_size, unit }
import ./phones { Phone }
import ./screen { Area }
import ./space { Block, Point }
import ./stage { Stage }

pub const strip_depth = 2

// A stretch of a strip, from left to right.
pub data Run { from: F64, to: F64 }

// Each list is a part of the one before it.
pub data Strip { front: Int, in_frame: List<Run>, uncovered: List<Run>, visible: List<Run> }

pub fn shade(stage: Stage, camera: Camera, phones: [Phone]) -> List<Strip> {
  width = stage.table.width
  screens = phones
    .filter(phone => phone.is_chosen)
    .map(phone => (camera.projection(width, phone.shape), phone.overlays))
  if screens.is_empty() { return [] }
  blocks = stage.pieces.map((_, piece) => stage.block(piece))

  List.filled_by(stage.table.depth / strip_depth, index => {
    y = index * strip_depth + strip_depth / 2
    var runs: List<Run> = [Run { from: 0.0, to: F64(width) }]
    for (projection, _) in screens { runs = within(runs, under(whole_screen, projection, y)) }
    in_frame = copy runs
    for (projection, overlays) in screens {
      for overlay in overlays {
        remove(edit runs, under(overlay.area, projection, y) else continue)
      }
    }

    uncovered = copy runs
    for block in blocks {
      remove(edit runs, behind(block, camera.eye(width), y) else continue)
    }

    Strip { front: index * strip_depth, in_frame, uncovered, visible: runs }
  })
}

pub fn visible_percent(strips: [Strip], table_width: Int) -> Int {
  var seen = 0.0
  for strip in strips {
    for run in strip.visible { seen += run.to - run.from }
  }

  (100.0 * seen / F64(max(strips.size, 1) * table_width)).round().to_int_clamped(0, 100)
}

const whole_screen = Area { left: 0, top: 0, right: screen_size, bottom: screen_size }

// The part of the line across the table at `y` that's drawn in an area of the screen.
fn under(area: Area, projection: Projection, y: Int) -> Run? {
  seen = projection.see(Point { x: projection.eye.x, y, z: 0 })
  if seen.downward < (area.top - screen_middle) * seen.depth { return none }
  if seen.downward > (area.bottom - screen_middle) * seen.depth { return none }

  scale = F64(seen.depth) / F64(projection.zoom_x * unit)
  middle = F64(projection.eye.x)
  Run {
    from: middle + F64(area.left - screen_middle) * scale,
    to: middle + F64(area.right - screen_middle) * scale,
  }
}

// The part of that line which a block hides, or stands on.
fn behind(block: Block, eye: Point, y: Int) -> Run? {
  // These are the shares of the way from the eye to the line that are level with the block.
  (ahead, height) = (F64(y - eye.y), F64(eye.z))
  near = max(F64(block.front - eye.y) / ahead, 1.0 - F64(block.top) / height)
  far = min(F64(block.back - eye.y) / ahead, 1.0 - F64(block.bottom) / height)
  if near >= far { return none }

  (left, right) = (F64(block.left - eye.x), F64(block.right - eye.x))
  Run {
    from: F64(eye.x) + min(left / near, left / far),
    to: F64(eye.x) + max(right / near, right / far),
  }
}

fn within(runs: [Run], bounds: Run?) -> List<Run> {
  Run { from, to } = bounds else return []
  runs
    .map(run => Run { from: max(run.from, from), to: min(run.to, to) })
    .filter(run => run.from < run.to)
}

fn remove(edit runs: List<Run>, gap: Run) {
  var kept = List<Run>()
  for run in runs {
    if run.from < gap.from { kept.push(Run { ..run, to: min(run.to, gap.from) }) }
    if gap.to < run.to { kept.push(Run { ..run, from: max(run.from, gap.to) }) }
  }

  runs = kept
}
