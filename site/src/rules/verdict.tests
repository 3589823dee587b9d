import random
import ./camera { Shape }
import ./helpers {
  aimed_camera, any_camera, at, bare_phone, crowded_stage, cube, photograph, riser, stage_of,
}
import ./items { Dimensions, Item, Label }
import ./phones { Overlay }
import ./screen { Area }
import ./stage { Piece, Table }

// A label at the table's front edge is drawn a thousandth of the screen lower for each millimeter
// that it's below the camera. So the cube's covers 520 to 580 down.
const level = Camera { height: 100, distance: 1000, tilt: 0, lens: 36 }

fn with_overlay(area: Area) -> Phone {
  Phone { ..bare_phone, overlays: [Overlay { kind: :comments, area }] }
}

const chatty = with_overlay(Area { left: 0, top: 560, right: 1000, bottom: 1000 })

test "one chosen phone is enough to fail a product, and one that isn't chosen doesn't count" {
  stage = stage_of([(cube(), at(400, 0))])
  trouble = Trouble { phone: 1, is_cropped: false, overlays: [0] }
  expect judge(stage, 0, level, [bare_phone, chatty, bare_phone]) == :covered([], [trouble])
  expect judge(stage, 0, level, [bare_phone, Phone { ..chatty, is_chosen: false }]) == :clear
}

test "each phone has its own verdict, but an item that hides the label fails it on all of them" {
  phones = [bare_phone, chatty, bare_phone]
  alone = judge(stage_of([(cube(), at(400, 0))]), 0, level, phones)
  expect [0, 1, 2].map(phone => alone.on_phone(phone) is :clear) == [true, false, true]
  behind = judge(stage_of([(cube(), at(400, 300)), (cube(), at(400, 0))]), 0, level, phones)
  expect behind.on_phone(0) == :covered([1], [])
}

test "nothing passes with no phone chosen, or while it's off the table" {
  stage = stage_of([(cube(), at(400, 0))])
  expect judge(stage, 0, level, []) == :no_phones
  expect judge(stage, 0, level, [Phone { ..bare_phone, is_chosen: false }]) == :no_phones
  expect judge(stage, 7, level, [bare_phone]) == :off_table
}

test "a riser lifts a label out of the comments" {
  expect judge(stage_of([(cube(), at(400, 0)), (riser(20), at(400, 0))]), 0, level, [chatty])
    == :clear
  expect judge(stage_of([(cube(), at(400, 0)), (riser(19), at(400, 0))]), 0, level, [chatty])
    != :clear
}

test "the nearer of two products hides the farther one" {
  stage = stage_of([(cube(), at(400, 300)), (cube(), at(400, 0))])
  expect judge(stage, 0, level, [bare_phone]) == :covered([1], [])
  expect judge(stage, 1, level, [bare_phone]) == :clear
}

test "a product's own riser hides its label from a low camera" {
  stage = stage_of([(cube(), at(400, 100)), (riser(500), at(400, 0))])
  expect judge(stage, 0, Camera { ..level, lens: 20 }, [bare_phone]) == :covered([1], [])
}

// Whether some row of the cube's label overlaps the area, once that has grown by `margin`.
fn overlaps_in_photograph(
  camera: Camera,
  shape: Shape,
  spot: (F64, F64),
  area: Area,
  margin: F64,
) -> Bool {
  for step in 0..=1200 {
    z = 20.0 + F64(step) / 20.0
    (left, y) = photograph(camera, shape, spot.0 - 30.0, spot.1, z) else continue
    (right, _) = photograph(camera, shape, spot.0 + 30.0, spot.1, z) else continue
    is_across = right > F64(area.left) - margin and left < F64(area.right) + margin
    if is_across and F64(area.top) - margin < y < F64(area.bottom) + margin { return true }
  }

  false
}

// Judges a cube under a random overlay, and checks the trouble that's found against a photograph.
fn check_against_photograph(edit rng: random.Rng, camera: Camera, x: Int, y: Int) -> Trouble {
  shape = Shape { width: 100, height: 100 + rng.below(201) }
  (left, top) = (rng.below(600), rng.below(600))
  area = Area { left, top, right: left + 10 + rng.below(390), bottom: top + 10 + rng.below(390) }
  phone = Phone { ..with_overlay(area), shape }
  verdict = judge(stage_of([(cube(), at(x, y))]), 0, camera, [phone])
  trouble = if verdict is :covered(_, troubles) {
    troubles[0]
  } else {
    Trouble { phone: 0, is_cropped: false, overlays: [] }
  }

  // The real camera rounds its sines, which can shift a picture by up to 3 thousandths.
  is_covered = not trouble.overlays.is_empty()
  margin = if is_covered { 3.0 } else { -3.0 }
  expect overlaps_in_photograph(camera, shape, (F64(x), F64(y)), area, margin) == is_covered

  var reach = 0.0
  for (dx, z) in [(-30, 20.0), (30, 20.0), (-30, 80.0), (30, 80.0)] {
    corner = photograph(camera, shape, F64(x + dx), F64(y), z) else panic("it's in front")
    reach = max(reach, max((corner.0 - 500.0).abs(), (corner.1 - 500.0).abs()))
  }

  expect if trouble.is_cropped { reach > 497.0 } else { reach < 503.0 }
  trouble
}

fn expect_a_mix(troubles: [Trouble]) {
  expect 0 < troubles.count(it => it.is_cropped) < troubles.size
  expect 0 < troubles.count(it => it.overlays.is_empty()) < troubles.size
}

test "overlays and edges agree with a plain pinhole camera" {
  var rng = random.new(each(0..20)), troubles = List<Trouble>()
  for _ in 0..100 {
    (camera, x, y) = (any_camera(edit rng), 150 + rng.below(500), rng.below(500))
    troubles.push(check_against_photograph(edit rng, camera, x, y))
  }

  expect_a_mix(troubles)
}

test "overlays and edges agree with a pinhole camera for every lens and tilt that the page allows" {
  var rng = random.new(each(0..20)), troubles = List<Trouble>(), extreme = List<Trouble>()
  for _ in 0..300 {
    y = rng.below(500)
    camera = aimed_camera(edit rng, y)
    spread = min(350, (camera.distance + y) * 12 / camera.lens)
    x = 400 - spread + rng.below(2 * spread + 1)
    trouble = check_against_photograph(edit rng, camera, x, y)
    troubles.push(trouble)
    if camera.lens > 80 and camera.tilt > 45 { extreme.push(trouble) }
  }

  expect_a_mix(troubles)
  expect_a_mix(extreme)
}

test "any camera can judge a crowded table on any phones" (
  camera: Camera,
  phones: List<Phone>,
  seed: u64,
) {
  var rng = random.new(seed)
  stage = crowded_stage(edit rng)
  for id, piece in stage.pieces {
    if piece.item.is_riser() { continue }
    expect judge(stage, id, camera, phones + [chatty]) is :clear | :covered(_, _)
  }
}

test "the largest measurements don't overflow" {
  (height, distance, tilt, tallness) =
    (each(50, 1500), each(100, 2500), each(0, 45, 70), each(1, 3))
  size = Dimensions { width: 600, depth: 600, height: 600 }
  crate = Item { ..cube(), size, kind: :product(Label { width: 600, height: 600, lift: 0 }) }
  var stage = Stage(Table { width: 2400, depth: 2400 })
  expect stage.add(0, Piece { item: crate, spot: at(2100, 1800) })
  expect stage.add(1, Piece { item: Item { ..riser(), size }, spot: at(2100, 1800) })
  corner = with_overlay(Area { left: 999, top: 0, right: 1000, bottom: 1 })
  phone = Phone { ..corner, shape: Shape { width: 1, height: tallness } }
  expect judge(stage, 0, Camera { height, distance, tilt, lens: 120 }, [phone]) is :covered(_, _)
}
