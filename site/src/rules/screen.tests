import ./camera { Camera, Shape }

// From a meter away with a 36 mm lens, a millimeter is a thousandth of the stream's height, and
// 1.778 thousandths of its width.
const level = Camera { height: 100, distance: 1000, tilt: 0, lens: 36 }
const classic = Shape { width: 9, height: 16 }
const tall = Shape { width: 9, height: 20 }
const square = Shape { width: 1, height: 1 }

// On the classic screen, this covers 500 to 677.8 across, and 500 to 600 down.
const label = Face { left: 400, right: 500, bottom: 0, top: 100, y: 0 }
const everything = Area { left: 0, top: 0, right: 1000, bottom: 1000 }

test "an overlay covers a label that it overlaps, and not one that it only touches" {
  projection = level.projection(800, classic)
  expect covers(Area { ..everything, left: 677 }, projection, label)
  expect not covers(Area { ..everything, left: 678 }, projection, label)
  expect covers(Area { ..everything, right: 501 }, projection, label)
  expect not covers(Area { ..everything, right: 500 }, projection, label)
  expect covers(Area { ..everything, top: 599 }, projection, label)
  expect not covers(Area { ..everything, top: 600 }, projection, label)
  expect covers(Area { ..everything, bottom: 501 }, projection, label)
  expect not covers(Area { ..everything, bottom: 500 }, projection, label)
}

test "an overlay that's smaller than the label, and touches none of its corners, covers it" {
  dot = Area { left: 550, top: 550, right: 551, bottom: 551 }
  expect covers(dot, level.projection(800, classic), label)
}

test "a taller phone loses the sides of the stream, and a square one loses its ends" {
  // The classic screen shows 281 mm to each side, and the tall one 225.
  expect is_in_frame(level.projection(800, classic), Face { ..label, right: 681 })
  expect not is_in_frame(level.projection(800, classic), Face { ..label, right: 682 })
  expect is_in_frame(level.projection(800, tall), Face { ..label, left: 175 })
  expect not is_in_frame(level.projection(800, tall), Face { ..label, left: 174 })

  // It shows 500 mm above the camera, and the square one 281.
  expect is_in_frame(level.projection(800, classic), Face { ..label, top: 600 })
  expect is_in_frame(level.projection(800, square), Face { ..label, top: 381 })
  expect not is_in_frame(level.projection(800, square), Face { ..label, top: 382 })
}

test "a camera that's tilted at a point has it in the middle" {
  projection = Camera { height: 600, distance: 600, tilt: 45, lens: 26 }.projection(800, tall)
  seen = projection.see(Point { x: 400, y: 0, z: 0 })
  expect (seen.rightward, seen.downward) == (0, 0) and seen.depth > 0
}

test "a label that's behind the camera isn't in the frame" {
  projection = Camera { height: 50, distance: 100, tilt: 70, lens: 13 }.projection(800, classic)
  expect not is_in_frame(projection, Face { ..label, bottom: 500, top: 600 })
}
