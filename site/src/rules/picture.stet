// Turns boxes into the polygons of a phone's picture, in thousandths of its screen.
import ./camera { Projection, Seen, screen_middle, unit }
import ./space { Block, Face, Point }

pub type Facing = front | side | top

pub data Facet { facing: Facing, points: Text }

// The sides of a block that are turned toward the camera.
pub fn facets(block: Block, projection: Projection) -> List<Facet> {
  Block { left, right, front, back, bottom, top } = block
  var found = List<Facet>()
  x = projection.eye.x.clamp(left, right)
  if x != projection.eye.x {
    corners = [(front, bottom), (back, bottom), (back, top), (front, top)]
    found.push(Facet {
      facing: :side,
      points: polygon(corners.map(((y, z)) => Point { x, y, z }), projection),
    })
  }

  if projection.eye.z > top {
    corners = [(left, front), (right, front), (right, back), (left, back)]
    found.push(Facet {
      facing: :top,
      points: polygon(corners.map(((across, y)) => Point { x: across, y, z: top }), projection),
    })
  }

  found.push(Facet {
    facing: :front,
    points: outline(Face { left, right, bottom, top, y: front }, projection),
  })

  found
}

pub fn outline(face: Face, projection: Projection) -> Text {
  corners = [
    (face.left, face.bottom),
    (face.right, face.bottom),
    (face.right, face.top),
    (face.left, face.top),
  ]
  polygon(corners.map(((x, z)) => Point { x, y: face.y, z }), projection)
}

// Whatever is less than a millimeter in front of the camera is cut off, or it would be drawn inside
// out.
const nearest = unit

fn polygon(corners: [Point], projection: Projection) -> Text {
  var pixels = List<Pixel>()
  for index, corner in corners {
    here = projection.see(corner)
    next = projection.see(corners[(index + 1) % corners.size])
    if here.depth >= nearest { pixels.push(pixel(here)) }
    if (here.depth >= nearest) != (next.depth >= nearest) { pixels.push(pixel(cut(here, next))) }
  }

  pixels.map(it => "{it.x.to_fixed(1)},{it.y.to_fixed(1)}").join(" ")
}

fn cut(from: Seen, to: Seen) -> Seen {
  (part, whole) = (nearest - from.depth, to.depth - from.depth)
  Seen {
    rightward: from.rightward + (to.rightward - from.rightward) * part / whole,
    downward: from.downward + (to.downward - from.downward) * part / whole,
    depth: nearest,
  }
}

data Pixel { x: F64, y: F64 }

fn pixel(seen: Seen) -> Pixel {
  (middle, depth) = (F64(screen_middle), F64(seen.depth))
  Pixel { x: middle + F64(seen.rightward) / depth, y: middle + F64(seen.downward) / depth }
}

// An SVG transform that lays a drawing on a face. The drawing is in millimeters from the face's
// middle. SVG has no perspective, so this is only for decoration.
pub fn laid_on(face: Face, projection: Projection) -> Text? {
  ends = [
    (face.left, face.top),
    (face.right, face.top),
    (face.left, face.bottom),
    (face.right, face.bottom),
  ]
  seen = ends.map(((x, z)) => projection.see(Point { x, y: face.y, z }))
  if seen.any(corner => corner.depth < nearest) { return none }

  [a, b, c, d] = seen.map(pixel) else panic("a face has four corners")
  (width, height) = (F64(face.right - face.left), F64(face.top - face.bottom))
  across = (b.x - a.x + d.x - c.x) / 2.0 / width
  lean = (c.x - a.x + d.x - b.x) / 2.0 / height
  down = (c.y - a.y) / height
  numbers = [across, 0.0, lean, down, (a.x + b.x + c.x + d.x) / 4.0, (a.y + c.y) / 2.0]
  "matrix({numbers.map(number => number.to_fixed(3)).join(" ")})"
}

// A name, set on one or two lines so that it fills a rectangle.
pub data Lettering { lines: List<Text>, size: F64 }

pub fn lettering(name: Str, width: Int, height: Int) -> Lettering {
  words = name.split(' ').list().filter(word => not word.is_empty())
  var best = set_in([name.trim()], width, height)
  for at in 1..words.size {
    broken = set_in([words[..at].join(" "), words[at..].join(" ")], width, height)
    if broken.size > best.size { best = broken }
  }

  best
}

fn set_in(lines: List<Text>, width: Int, height: Int) -> Lettering {
  widest = lines.map(ems).max() else 0.0
  Lettering {
    lines,
    size: min(F64(width) / (widest + 0.8), F64(height) / (1.2 * F64(lines.size) + 0.7)),
  }
}

// A Chinese character is a full em wide, and a bold Latin letter about 0.6 of one.
fn ems(line: Str) -> F64 {
  var total = 0.0
  for character in line.chars {
    total += if character < 'ᄀ' { 0.6 } else { 1.0 }
  }

  total
}
