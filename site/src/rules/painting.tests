import random
import ./camera { Camera }
import ./helpers { any_camera, at, crowded_stage, cube, desk, riser, stage_of }

fn order(stage: Stage, height: Int) -> List<Id> {
  back_to_front(stage, Point { x: 400, y: -500, z: height }).map(solid => solid.id)
}

test "a product is painted over its riser from above, and under it from below" {
  stage = stage_of([(cube(), at(400, 250)), (riser(200), at(400, 200))])
  expect order(stage, 300) == [1, 0] and order(stage, 100) == [0, 1]
}

test "a box beside a deep riser is painted over it, though the riser starts nearer" {
  expect order(stage_of([(cube(), at(500, 150)), (riser(), at(650, 100))]), 300) == [1, 0]
}

test "a crowded table can always be painted, with everything once" {
  var rng = random.new(each(0..300))
  stage = crowded_stage(edit rng)
  painted = back_to_front(stage, any_camera(edit rng).eye(desk.width))
  expect painted.map(solid => solid.id).sorted() == stage.pieces.keys().sorted()
}

test "a crowded table can be painted from wherever the camera may be" (camera: Camera, seed: u64) {
  var rng = random.new(seed)
  stage = crowded_stage(edit rng)
  expect back_to_front(stage, camera.eye(desk.width)).size == stage.pieces.size
}
