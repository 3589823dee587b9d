// The parts of a drawing of the table from above. The drawing is in millimeters, with the camera
// at the bottom, so its y runs the opposite way from the table's.
import ../rules/picture
import ../rules/stage { Piece, Spot, Table }

// The drawing's extent. `pen` is about a pixel, so that lettering is one size on any table.
pub data Paper { pen: F64, left: F64, top: F64, width: F64, height: F64 }

pub fn Paper.around(table: Table) -> Paper {
  (width, depth) = (F64(table.width), F64(table.depth))
  pen = max(width / 540.0, depth / 400.0)
  Paper {
    pen,
    left: -34.0 * pen,
    top: -14.0 * pen,
    width: width + 52.0 * pen,
    height: depth + 62.0 * pen,
  }
}

pub fn Paper.view_box(self) -> Text { "{@left} {@top} {@width} {@height}" }
pub fn Paper.ratio(self) -> F64 { @width / @height }

pub view Rulers(table: Table, pen: F64) {
  spacing = if pen > 2.5 { 200 } else { 100 }

  <g class="rulers" font-size={11.0 * pen} aria-hidden="true">
    for x in 0..=table.width by spacing {
      <line x1={x} x2={x} y1="0" y2={F64(table.depth) + 5.0 * pen}/>
      <text x={x} y={F64(table.depth) + 15.0 * pen}>{x / 10}</text>
    }
    for y in 0..=table.depth by spacing {
      <line x1={-5.0 * pen} x2={table.width} y1={table.depth - y} y2={table.depth - y}/>
      <text x={-18.0 * pen} y={table.depth - y}>{y / 10}</text>
    }
    <rect width={table.width} height={table.depth}/>
    <text x={table.width / 2} y={F64(table.depth) + 36.0 * pen}>
      "▲ The camera is on this side. Measurements are in cm."
    </text>
  </g>
}

pub view Footprint(piece: Piece, depth: Int, ...rect) {
  size = piece.item.size
  <rect
    x={piece.left()}
    y={depth - piece.back()}
    width={size.width}
    height={size.depth}
    rx="3"
    ...
  />
}

pub view Thing(piece: Piece, depth: Int, pen: F64) {
  size = piece.item.size

  <Footprint class="body" piece={piece} depth={depth}/>
  if piece.item.label() is some(label) {
    <rect
      class="label-edge"
      x={piece.spot.x - label.width / 2}
      y={F64(depth - piece.front()) - 4.0 * pen}
      width={label.width}
      height={4.0 * pen}
    />
    <Name
      name={piece.item.name}
      x={piece.spot.x}
      y={F64(depth - piece.front() - size.depth / 2) - 2.0 * pen}
      width={size.width}
      height={size.depth}
      pen={pen}
    />
  } else {
    // A riser's name is at the back, where a product is least likely to cover it.
    <Name
      name={piece.item.name}
      x={piece.spot.x}
      y={F64(depth - piece.back()) + 10.0 * pen}
      width={size.width}
      height={(21.0 * pen).to_int_clamped()}
      pen={pen}
    />
  }
}

view Name(name: Str, x: Int, y: F64, width: Int, height: Int, pen: F64) {
  lettering = picture.lettering(name, width, height)
  size = min(lettering.size, 13.0 * pen)

  for index, line in lettering.lines key index {
    offset = (F64(index) - F64(lettering.lines.size - 1) / 2.0) * 1.15 * size
    <text class="name" x={x} y={y + offset} font-size={size}>{line}</text>
  }
}

// A strip of tape. The middle of its far edge is the mark.
pub view Tape(letter: Str, spot: Spot, depth: Int, pen: F64) {
  <g class="tape" transform="translate({spot.x} {depth - spot.y}) scale({pen})">
    <path d="M-11 0H11V15H-11Z"/>
    <path class="notch" d="M0 0L3 3H-3Z"/>
    <text y="9.5" font-size="9.5">{letter}</text>
  </g>
}
