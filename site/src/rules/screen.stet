// Where a label lands on a phone's screen: under an overlay, or over the edge.
import json { Json }
import ./camera { FineSeen, Projection, screen_middle, screen_size, unit }
import ./space { Face, FinePoint, Point }
import ./span { Condition, Rational, Span }

// A part of a screen, in thousandths of its width and height.
pub data Area is Json { left: Int, top: Int, right: Int, bottom: Int }
  where 0 <= left < right <= screen_size and 0 <= top < bottom <= screen_size

pub spec fn Area.shows(self, seen: FineSeen) -> Bool {
  (@left - screen_middle) * seen.depth < seen.rightward < (@right - screen_middle) * seen.depth
    and (@top - screen_middle) * seen.depth < seen.downward < (@bottom - screen_middle) * seen.depth
}

// A point on the very edge of the screen still counts.
pub spec fn is_on_screen(seen: FineSeen) -> Bool {
  seen.depth > 0
    and -screen_middle * seen.depth <= seen.rightward <= screen_middle * seen.depth
    and -screen_middle * seen.depth <= seen.downward <= screen_middle * seen.depth
}

pub spec fn is_partly_under(area: Area, projection: Projection, face: Face) -> Bool {
  any point: FinePoint { face.has(point) and area.shows(projection.see_fine(point)) }
}

pub spec fn is_partly_off_screen(projection: Projection, face: Face) -> Bool {
  any point: FinePoint {
    face.has(point) and not is_on_screen(projection.see_fine(point))
  }
}

// Whether any part of the face, however small, is drawn in the area.
pub fn covers(area: Area, projection: Projection, face: Face) -> Bool {
  claim result == is_partly_under(area, projection, face)

  rows = rows_of(face, projection)
  heights = Span(face.bottom, face.top)
    .keeping(rows.beyond(rows.right_end, area.left))
    .keeping(rows.short_of(rows.left_end, area.right))
    .keeping(rows.beyond(rows.downward, area.top))
    .keeping(rows.short_of(rows.downward, area.bottom))
  prove every height: Rational {
    if heights.has(height) { is_partly_under(area, projection, face) }
  } by {
    row_is_under(area, face, projection, rows, height)
  }

  not heights.is_empty()
}

// Whether the whole face is in the picture.
pub fn is_in_frame(projection: Projection, face: Face) -> Bool {
  claim result == not is_partly_off_screen(projection, face)

  rows = rows_of(face, projection)
  heights = Span(face.bottom, face.top)
  off_left = heights.keeping(rows.short_of(rows.left_end, 0))
  off_right = heights.keeping(rows.beyond(rows.right_end, screen_size))
  off_top = heights.keeping(rows.short_of(rows.downward, 0))
  off_bottom = heights.keeping(rows.beyond(rows.downward, screen_size))
  prove every height: Rational {
    if off_left.has(height)
        or off_right.has(height)
        or off_top.has(height)
        or off_bottom.has(height) {
      is_partly_off_screen(projection, face)
    }
  } by {
    row_is_off_screen(face, projection, rows, height)
  }

  off_left.is_empty() and off_right.is_empty() and off_top.is_empty() and off_bottom.is_empty()
}

// A number that changes steadily with the height above the table.
data Ramp { at_table: Int, per_mm: Int }

// The camera faces the table squarely, so a level row across a face is level on the screen too.
// These are the parts of a `Seen`, for the row at any height.
data Rows { left_end: Ramp, right_end: Ramp, downward: Ramp, depth: Ramp }

fn rows_of(face: Face, projection: Projection) -> Rows {
  claim result.are_of(face, projection)
  claim every point: FinePoint {
    if face.has(point) { result.hold(point, projection.see_fine(point)) }
  }

  left = projection.see(Point { x: face.left, y: face.y, z: 0 })
  right = projection.see(Point { x: face.right, y: face.y, z: 0 })
  Rows {
    left_end: Ramp { at_table: left.rightward, per_mm: 0 },
    right_end: Ramp { at_table: right.rightward, per_mm: 0 },
    downward: Ramp { at_table: left.downward, per_mm: -projection.zoom_y * projection.cosine },
    depth: Ramp { at_table: left.depth, per_mm: -projection.sine },
  }
}

// The heights at which `part` is drawn to the right of, or below, a line on the screen.
fn Rows.beyond(self, part: Ramp, line: Int) -> Condition {
  claim every height: Rational {
    result.holds_at(height) == (part.at(height) > @line_at(line, height))
  }

  Condition {
    slope: part.per_mm - (line - screen_middle) * @depth.per_mm,
    offset: part.at_table - (line - screen_middle) * @depth.at_table,
  }
}

fn Rows.short_of(self, part: Ramp, line: Int) -> Condition {
  claim every height: Rational {
    result.holds_at(height) == (part.at(height) < @line_at(line, height))
  }

  opposite = @beyond(part, line)
  Condition { slope: -opposite.slope, offset: -opposite.offset }
}

// The rest of this file is the proof. It multiplies through by the height's denominator.

spec fn Ramp.at(self, height: Rational) -> Int { @per_mm * height.over + @at_table * height.under }

spec fn Rows.line_at(self, line: Int, height: Rational) -> Int {
  (line - screen_middle) * @depth.at(height)
}

// Whether a point is drawn in the row for its height.
spec fn Rows.hold(self, point: FinePoint, seen: FineSeen) -> Bool {
  height = Rational { over: point.z, under: point.under }
  seen.depth == @depth.at(height)
    and seen.downward == @downward.at(height)
    and @left_end.at(height) < seen.rightward < @right_end.at(height)
}

spec fn Rows.are_of(self, face: Face, projection: Projection) -> Bool {
  left = projection.see_fine(FinePoint { x: face.left, y: face.y, z: 0, under: 1 })
  right = projection.see_fine(FinePoint { x: face.right, y: face.y, z: 0, under: 1 })
  @left_end.at_table == left.rightward
    and @left_end.per_mm == 0
    and @right_end.at_table == right.rightward
    and @right_end.per_mm == 0
    and @downward.at_table == left.downward
    and @downward.per_mm == -projection.zoom_y * projection.cosine
    and @depth.at_table == left.depth
    and @depth.per_mm == -projection.sine
}

spec fn is_a_row(face: Face, projection: Projection, rows: Rows, height: Rational) -> Bool {
  rows.are_of(face, projection)
    and face.bottom * height.under < height.over < face.top * height.under
}

// The point of a row that's drawn halfway between `across` and `across + 1`.
spec fn point_after(
  across: Int,
  face: Face,
  projection: Projection,
  height: Rational,
) -> FinePoint {
  scale = 2 * projection.zoom_x * unit
  under = scale * height.under
  FinePoint {
    x: projection.eye.x * under + 2 * across + 1,
    y: face.y * under,
    z: scale * height.over,
    under,
  }
}

proof fn row_has_a_point(
  across: Int,
  face: Face,
  projection: Projection,
  rows: Rows,
  height: Rational,
) {
  require is_a_row(face, projection, rows, height)
  require rows.left_end.at(height) <= across < rows.right_end.at(height)

  spec point = point_after(across, face, projection, height)
  spec seen = projection.see_fine(point)
  claim face.has(point)
  claim seen.rightward == projection.zoom_x * unit * (2 * across + 1)
  claim seen.downward == projection.zoom_x * unit * 2 * rows.downward.at(height)
  claim seen.depth == projection.zoom_x * unit * 2 * rows.depth.at(height)
}

proof fn row_is_under(
  area: Area,
  face: Face,
  projection: Projection,
  rows: Rows,
  height: Rational,
) {
  require is_a_row(face, projection, rows, height)
  require rows.right_end.at(height) > rows.line_at(area.left, height)
  require rows.left_end.at(height) < rows.line_at(area.right, height)
  require rows.line_at(area.top, height)
    < rows.downward.at(height)
    < rows.line_at(area.bottom, height)
  claim is_partly_under(area, projection, face)

  prove rows.depth.at(height) > 0
  prove rows.left_end.at(height) < rows.right_end.at(height)

  spec across = max(rows.left_end.at(height), rows.line_at(area.left, height))
  row_has_a_point(across, face, projection, rows, height)
  prove area.shows(projection.see_fine(point_after(across, face, projection, height)))
}

proof fn row_is_off_screen(face: Face, projection: Projection, rows: Rows, height: Rational) {
  require is_a_row(face, projection, rows, height)
  require rows.left_end.at(height) < rows.line_at(0, height)
    or rows.right_end.at(height) > rows.line_at(screen_size, height)
    or rows.downward.at(height) < rows.line_at(0, height)
    or rows.downward.at(height) > rows.line_at(screen_size, height)
  claim is_partly_off_screen(projection, face)

  spec (left, right) = (rows.left_end.at(height), rows.right_end.at(height))
  spec across = if left < rows.line_at(0, height) { left } else { right - 1 }
  row_has_a_point(across, face, projection, rows, height)
  prove not is_on_screen(projection.see_fine(point_after(across, face, projection, height)))
}
