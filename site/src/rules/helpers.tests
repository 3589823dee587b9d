// Small things to build tests from.
import random
import ./camera { Camera, Shape }
import ./items { Dimensions, Item, Label }
import ./phones { Phone }
import ./stage { Piece, Spot, Stage, Table }

pub const desk = Table { width: 800, depth: 600 }

// A chosen phone with no overlays, which shows the whole of the stream.
pub const bare_phone = Phone {
  name: "Bare",
  shape: Shape { width: 9, height: 16 },
  is_chosen: true,
  overlays: [],
}

// A 10 cm cube, with a 6 cm label in the middle of its front.
pub fn cube(name: Str = "Cube") -> Item {
  size = Dimensions { width: 100, depth: 100, height: 100 }
  Item { name, size, color: :jade, kind: :product(Label { width: 60, height: 60, lift: 20 }) }
}

pub fn riser(height: Int = 80) -> Item {
  size = Dimensions { width: 200, depth: 200, height }
  Item { name: "Riser", size, color: :wood, kind: :riser }
}

pub fn at(x: Int, y: Int) -> Spot { Spot { x, y } }

// Each piece's id is its position in the list.
pub fn stage_of(pieces: [(Item, Spot)]) -> Stage {
  var stage = Stage(desk)
  for id, (item, spot) in pieces {
    if not stage.add(id, Piece { item, spot }) { panic("there's no room for piece {id}") }
  }

  stage
}

// A slow, plain pinhole camera in floating point, which shares no code with the real one. It gives
// a point's place on the screen in thousandths, or none if the point is behind the camera.
pub fn photograph(camera: Camera, shape: Shape, x: F64, y: F64, z: F64) -> (F64, F64)? {
  ahead = y + F64(camera.distance)
  drop = F64(camera.height) - z
  below_axis = drop.atan2(ahead) - F64(camera.tilt).to_radians()
  depth = ahead.hypot(drop) * below_axis.cos()
  if depth <= 0.0 { return none }

  // The 9:16 stream is scaled until it fills the screen.
  (width, height) = (F64(shape.width), F64(shape.height))
  pixels_a_mm = max(width / 20.25, height / 36.0)
  right = F64(camera.lens) * (x - F64(desk.width) / 2.0) / depth * pixels_a_mm
  down = F64(camera.lens) * below_axis.tan() * pixels_a_mm
  (500.0 + 1000.0 * right / width, 500.0 + 1000.0 * down / height)
}

// Generated numbers lean toward a few values, so this spreads a seed over the likely cameras.
pub fn any_camera(edit rng: random.Rng) -> Camera {
  Camera {
    height: 50 + rng.below(600),
    distance: 200 + rng.below(600),
    tilt: rng.below(45),
    lens: 18 + rng.below(30),
  }
}

// A camera with any lens and tilt that the page allows. It's raised so as to point roughly at the
// table `y` from the front, since a long lens would otherwise see nothing.
pub fn aimed_camera(edit rng: random.Rng, y: Int) -> Camera {
  (tilt, lens) = (rng.below(71), 13 + rng.below(108))
  slope = (F64(tilt).to_radians() + (rng.float() - 0.5) * 10.0 / F64(lens)).tan()
  farthest = (1450.0 / max(slope, 0.1) - F64(y)).to_int_clamped(100, 2500)
  distance = 100 + rng.below(farthest - 99)
  Camera {
    height: (50.0 + slope * F64(distance + y)).to_int_clamped(50, 1500),
    distance,
    tilt,
    lens,
  }
}

// A few risers, and then products of all sizes wherever they happen to fit.
pub fn crowded_stage(edit rng: random.Rng) -> Stage {
  var stage = Stage(desk)
  for id in 0..40 {
    (width, depth, height) = (20 + rng.below(120), 20 + rng.below(120), 20 + rng.below(250))
    item = if id < 5 { riser(height) } else { cube().resized(Dimensions { width, depth, height }) }
    _ = stage.add(id, Piece { item, spot: at(rng.below(800), rng.below(600)) })
  }

  stage
}
