import ./helpers { desk, photograph }

// How far a point is drawn from where a pinhole camera has it, in thousandths of the screen. The
// point is 2 m away, and near the place that's given in halves of the screen from its middle.
fn error_at(camera: Camera, shape: Shape, right: F64, down: F64) -> F64 {
  half_width = min(20.25, 36.0 * F64(shape.width) / F64(shape.height)) / 2.0 / F64(camera.lens)
  (across, below) = (right * half_width, down * half_width * F64(shape.height) / F64(shape.width))
  tilt = F64(camera.tilt).to_radians()
  point = Point {
    x: desk.width / 2 + rounded(2000.0 * across),
    y: rounded(2000.0 * (tilt.cos() - below * tilt.sin())) - camera.distance,
    z: camera.height - rounded(2000.0 * (tilt.sin() + below * tilt.cos())),
  }

  (x, y) =
    photograph(camera, shape, F64(point.x), F64(point.y), F64(point.z)) else panic("it's in front")
  expect (x - 500.0 - 500.0 * right).abs() < 5.0 and (y - 500.0 - 500.0 * down).abs() < 5.0
  seen = camera.projection(desk.width, shape).see(point)
  max(
    (500.0 + F64(seen.rightward) / F64(seen.depth) - x).abs(),
    (500.0 + F64(seen.downward) / F64(seen.depth) - y).abs(),
  )
}

fn rounded(length: F64) -> Int { length.round().to_int_clamped() }

// The error is largest at the screen's edges and corners.
fn worst_error(camera: Camera, shape: Shape) -> F64 {
  places = [-1.0, 0.0, 1.0]
  places.flat_map(right => places.map(down => error_at(camera, shape, right, down))).max() else 0.0
}

test "every lens at every tilt matches a pinhole camera, to 0.3% of the screen" {
  shape = Shape { width: 900, height: each(900, 1350, 1600, 1950, 2700) }
  for lens in 13..=120 {
    for tilt in 0..=70 {
      expect worst_error(Camera { height: 700, distance: 900, tilt, lens }, shape) < 3.0
    }
  }
}

test "any camera matches a pinhole camera, on any shape of phone" (camera: Camera, shape: Shape) {
  expect worst_error(camera, shape) < 3.0
}
