import ./camera { Camera, Shape }

// At y = 0, a millimeter is 1.778 thousandths of the width and 1 of the height. At y = 1000 it's
// half that.
const level = Camera { height: 300, distance: 1000, tilt: 0, lens: 36 }
const classic = Shape { width: 9, height: 16 }

test "a box on the right shows its left side, its top and its front" {
  block = Block { left: 500, right: 600, front: 0, back: 1000, bottom: 0, top: 100 }
  expect facets(block, level.projection(800, classic)) == [
    Facet { facing: :side, points: "677.8,800.0 588.9,650.0 588.9,600.0 677.8,700.0" },
    Facet { facing: :top, points: "677.8,700.0 855.6,700.0 677.8,600.0 588.9,600.0" },
    Facet { facing: :front, points: "677.8,800.0 855.6,800.0 855.6,700.0 677.8,700.0" },
  ]
}

test "a tall box that's straight ahead shows only its front" {
  block = Block { left: 300, right: 500, front: 0, back: 100, bottom: 0, top: 400 }
  expect facets(block, level.projection(800, classic)).map(facet => facet.facing) == [:front]
}

test "what's behind the camera is cut off" {
  steep = Camera { height: 50, distance: 100, tilt: 70, lens: 13 }.projection(800, classic)
  high = Face { left: 300, right: 500, bottom: 400, top: 500, y: 0 }
  expect outline(high, steep) == "" and laid_on(high, steep) is none

  // The upper corners of one that starts in view go off the top of the screen.
  heights = outline(Face { ..high, bottom: 0 }, steep)
    .split(' ')
    .list()
    .map(point => point.cut(',').1?.to_float())
  expect heights.size == 4 and heights.count(y => (y else 0.0) < -1000.0) == 2
}

test "a name is broken where that makes it largest" {
  expect lettering("Old tree red tea", 60, 60).lines == ["Old tree", "red tea"]
  expect lettering("Red tea", 200, 20).lines == ["Red tea"]
}
