import random
import ./camera { Shape }
import ./editing { much_edited }
import ./helpers { at, cube, riser, stage_of }
import ./items { Dimensions }
import ./phones { Overlay }
import ./screen { Area }
import ./show { Show }

test "if the whole table is under the comments, only a riser will do, however tight it is" {
  level = Camera { height: 100, distance: 1000, tilt: 0, lens: 36 }
  comments = Overlay {
    kind: :comments,
    area: Area { left: 0, top: 500, right: 1000, bottom: 1000 },
  }

  phone = Phone { ..Phone("Classic", Shape { width: 9, height: 16 }), overlays: [comments] }
  plinth = riser().resized(Dimensions { width: 100, depth: 104, height: 80 })
  expect clear_spots(stage_of([]), 9, cube(), level, [phone]) == []
  expect clear_spots(stage_of([(plinth, at(405, 205))]), 9, cube(), level, [phone])
    == [at(405, 207)]
}

test "a product that's moved to a green dot lands on it, and its turn passes" {
  var rng = random.new(1), tried = 0
  for _ in 0..40 {
    var plan = much_edited(edit rng)
    turn = rng.below(plan.turns.size)
    id = plan.turns[turn].featured else continue
    dots = clear_spots(plan.stage(turn).without(id), id, plan.items[id], plan.camera, plan.phones)
    for dot in dots {
      expect plan.put(turn, id, dot) and plan.turns[turn].spots[id] == dot
      expect Show.of(plan).cues[turn].verdict is :clear
    }

    tried += dots.size
  }

  expect tried > 200
}
