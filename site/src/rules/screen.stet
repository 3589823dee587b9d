// Where a label lands on a phone's screen: under an overlay, or over the edge.
import json { Json }
import ./camera { FineSeen, Projection, screen_middle, screen_size }
import ./space { Face, FinePoint, Point }
import ./span { Condition, Rational, Span }

// A part of a screen, in thousandths of its width and height.
pub data Area is Json { left: Int, top: Int, right: Int, bottom: Int }
  where 0 <= left < right <= screen_size and 0 <= top < bottom <= screen_size

pub spec fn Area.shows(self, seen: FineSeen) -> Bool {
  (@left - screen_middle) * seen.depth < seen.rightward < (@right - screen_middle) * seen.depth
    and (@top - screen_middle) * seen.depth < seen.downward < (@bottom - screen_middle) * seen.depth
}

// A point on the very edge of the screen still counts.
pub spec fn is_on_screen(seen: FineSeen) -> Bool {
  seen.depth > 0
    and -screen_middle * seen.depth <= seen.rightward <= screen_middle * seen.depth
    and -screen_middle * seen.depth <= seen.downward <= screen_middle * seen.depth
}

// Whether any part of the face, however small, is drawn in the area.
pub fn covers(area: Area, projection: Projection, face: Face) -> Bool {
  claim if not result {
    every point: FinePoint {
      if face.has(point) { not area.shows(projection.see_fine(point)) }
    }
  }

  rows = rows_of(face, projection)
  heights = Span(face.bottom, face.top)
    .keeping(rows.beyond(rows.right_end, area.left))
    .keeping(rows.short_of(rows.left_end, area.right))
    .keeping(rows.beyond(rows.downward, area.top))
    .keeping(rows.short_of(rows.downward, area.bottom))

  not heights.is_empty()
}

// Whether the whole face is in the picture.
pub fn is_in_frame(projection: Projection, face: Face) -> Bool {
  claim if result {
    every point: FinePoint {
      if face.has(point) { is_on_screen(projection.see_fine(point)) }
    }
  }

  rows = rows_of(face, projection)
  heights = Span(face.bottom, face.top)
  off_left = heights.keeping(rows.short_of(rows.left_end, 0))
  off_right = heights.keeping(rows.beyond(rows.right_end, screen_size))
  off_top = heights.keeping(rows.short_of(rows.downward, 0))
  off_bottom = heights.keeping(rows.beyond(rows.downward, screen_size))

  off_left.is_empty() and off_right.is_empty() and off_top.is_empty() and off_bottom.is_empty()
}

// A number that changes steadily with the height above the table.
data Ramp { at_table: Int, per_mm: Int }

// The camera faces the table squarely, so a level row across a face is level on the screen too.
// These are the parts of a `Seen`, for the row at any height.
data Rows { left_end: Ramp, right_end: Ramp, downward: Ramp, depth: Ramp }

fn rows_of(face: Face, projection: Projection) -> Rows {
  claim every point: FinePoint {
    if face.has(point) { result.hold(point, projection.see_fine(point)) }
  }

  left = projection.see(Point { x: face.left, y: face.y, z: 0 })
  right = projection.see(Point { x: face.right, y: face.y, z: 0 })
  Rows {
    left_end: Ramp { at_table: left.rightward, per_mm: 0 },
    right_end: Ramp { at_table: right.rightward, per_mm: 0 },
    downward: Ramp { at_table: left.downward, per_mm: -projection.zoom_y * projection.cosine },
    depth: Ramp { at_table: left.depth, per_mm: -projection.sine },
  }
}

// The heights at which `part` is drawn to the right of, or below, a line on the screen.
fn Rows.beyond(self, part: Ramp, line: Int) -> Condition {
  claim every point: FinePoint {
    result.holds_at(height_of(point))
      == (part.at(point) > (line - screen_middle) * @depth.at(point))
  }

  Condition {
    slope: part.per_mm - (line - screen_middle) * @depth.per_mm,
    offset: part.at_table - (line - screen_middle) * @depth.at_table,
  }
}

fn Rows.short_of(self, part: Ramp, line: Int) -> Condition {
  claim every point: FinePoint {
    result.holds_at(height_of(point))
      == (part.at(point) < (line - screen_middle) * @depth.at(point))
  }

  opposite = @beyond(part, line)
  Condition { slope: -opposite.slope, offset: -opposite.offset }
}

spec fn height_of(point: FinePoint) -> Rational { Rational { over: point.z, under: point.under } }

spec fn Ramp.at(self, point: FinePoint) -> Int { @per_mm * point.z + @at_table * point.under }

// Whether a point is drawn in the row for its height.
spec fn Rows.hold(self, point: FinePoint, seen: FineSeen) -> Bool {
  seen.depth == @depth.at(point)
    and seen.downward == @downward.at(point)
    and @left_end.at(point) < seen.rightward < @right_end.at(point)
}
