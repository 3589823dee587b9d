// The lines to this label are half as far from the middle at y = 500, where they cover x from -50
// to 50 and z from 100 to 150.
const eye = Point { x: 0, y: 0, z: 200 }
const label = Face { left: -100, right: 100, bottom: 0, top: 100, y: 1000 }

fn wall(left: Int, right: Int, top: Int) -> Block {
  Block { left, right, front: 490, back: 500, bottom: 0, top }
}

test "a nearer block hides a label, unless the camera sees over it" {
  expect hides(wall(-10, 10, 101), eye, label)
  expect not hides(wall(-10, 10, 100), eye, label)
}

test "one millimeter at either side counts" {
  expect hides(wall(49, 90, 300), eye, label) and not hides(wall(50, 90, 300), eye, label)
  expect hides(wall(-90, -49, 300), eye, label) and not hides(wall(-90, -50, 300), eye, label)
}

test "a farther block never hides a nearer label" {
  giant = Block { left: -900, right: 900, front: 1000, back: 1200, bottom: 0, top: 900 }
  expect not hides(giant, eye, label)
}

test "a long block that's in line at one end and high enough at the other hides nothing" {
  // Lines are below its top beyond y = 500, but have passed to its right by then.
  rail = Block { left: 0, right: 200, front: 100, back: 900, bottom: 0, top: 100 }
  expect not hides(rail, eye, Face { ..label, left: 400, right: 500 })
  expect hides(rail, eye, Face { ..label, left: 399, right: 500 })
}
