import random
import ./camera { Shape }
import ./helpers {
  aimed_camera, any_camera, at, bare_phone, crowded_stage, cube, desk, photograph, stage_of,
}

fn has(runs: [Run], x: F64) -> Bool { runs.any(run => run.from < x < run.to) }

// These are a plain model, which takes one point at a time. Each answer is none if the point is too
// near an edge to say.
fn is_inside(area: Area, place: (F64, F64)) -> Bool? {
  across = min(place.0 - F64(area.left), F64(area.right) - place.0)
  clearance = min(across, min(place.1 - F64(area.top), F64(area.bottom) - place.1))
  if clearance.abs() < 3.0 { none } else { clearance > 0.0 }
}

// Walks from the point toward the camera, half a millimeter at a time.
fn is_hidden(blocks: [Block], eye: Point, x: F64, y: Int) -> Bool? {
  var deepest = -99.0
  for step in 0..=2 * y {
    share = F64(step) / F64(2 * (y - eye.y))
    (at_x, at_y, at_z) =
      (x + (F64(eye.x) - x) * share, F64(y) - F64(step) / 2.0, F64(eye.z) * share)
    for block in blocks {
      across = min(at_x - F64(block.left), F64(block.right) - at_x)
      along = min(at_y - F64(block.front), F64(block.back) - at_y)
      up = min(at_z - F64(block.bottom), F64(block.top) - at_z)
      deepest = max(deepest, min(across, min(along, up)))
    }
  }

  if deepest > 0.0 { true } else if deepest < -2.0 { false } else { none }
}

fn check_point(strip: Strip, x: F64, stage: Stage, camera: Camera, phones: [Phone]) -> Bool? {
  var is_in_frame = true, is_covered = false
  for phone in phones.filter(it => it.is_chosen) {
    place = try photograph(camera, phone.shape, x, F64(strip.front + 1), 0.0)
    if not try is_inside(whole_screen, place) { is_in_frame = false }
    for overlay in phone.overlays {
      if try is_inside(overlay.area, place) { is_covered = true }
    }
  }

  expect has(strip.in_frame, x) == is_in_frame
  expect has(strip.uncovered, x) == (is_in_frame and not is_covered)
  if not has(strip.uncovered, x) { return has(strip.visible, x) }
  blocks = stage.pieces.map((_, piece) => stage.block(piece))
  is_behind = try is_hidden(blocks, camera.eye(desk.width), x, strip.front + 1)
  expect has(strip.visible, x) == not is_behind
  has(strip.visible, x)
}

test "the shading agrees with a plain camera that looks at one point at a time" {
  phones = [
    Phone("Tall", Shape { width: 9, height: 20 }),
    Phone("Wide", Shape { width: 3, height: 4 }),
    Phone { ..Phone("Not chosen", Shape { width: 1, height: 3 }), is_chosen: false },
  ]
  var rng = random.new(1), seen = 0
  is_aimed = each(false, true)
  for _ in 0..40 {
    var stage = crowded_stage(edit rng)
    for id in 0..40 {
      if rng.below(4) > 0 { stage = stage.without(id) }
    }

    camera = if is_aimed { aimed_camera(edit rng, 300) } else { any_camera(edit rng) }
    strips = shade(stage, camera, phones)
    for _ in 0..100 {
      x = F64(rng.below(800)) + 0.5
      if check_point(strips[rng.below(300)], x, stage, camera, phones) == true { seen += 1 }
    }
  }

  expect seen > 200
}

test "the visible share leaves out what a product stands on and hides" {
  wide = Camera { height: 100, distance: 1000, tilt: 0, lens: 13 }
  expect visible_percent(shade(Stage(desk), wide, [bare_phone]), 800) == 100

  // The shadow widens from 100 to 160 mm over 600, which is 16% of 800 by 600.
  expect visible_percent(shade(stage_of([(cube(), at(400, 0))]), wide, [bare_phone]), 800) == 84
  expect visible_percent(shade(Stage(desk), wide, []), 800) == 0
}
