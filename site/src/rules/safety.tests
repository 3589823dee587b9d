import random
import ./editing { much_edited }
import ./helpers { at, bare_phone, cube, riser, stage_of }
import ./items { Dimensions, Label }
import ./phones { Overlay }
import ./screen { Area }
import ./show { Show }
import ./slipping { survives_every_slip }

test "a spot is safe exactly when the product survives every slip" {
  set_time_limit(120s)
  var rng = random.new(1), safe = 0, tight = 0
  for _ in 0..60 {
    plan = much_edited(edit rng)
    id = plan.turns[0].featured else continue
    others = plan.stage(0).without(id)
    outlook = Outlook(others, plan.camera, plan.phones)
    for _ in 0..200 {
      spot = at(rng.below(plan.table.width), rng.below(plan.table.depth))
      (piece, room) = (Piece { item: plan.items[id], spot }, rng.below(31))
      expect outlook.suits(piece, 0) == survives_every_slip(plan, others, piece, 0)
      expect outlook.suits(piece, room) == survives_every_slip(plan, others, piece, room)
      if outlook.suits(piece, room) { safe += 1 } else if outlook.suits(piece, 0) { tight += 1 }
    }
  }

  expect safe > 50 and tight > 50
}

test "a turn is tight exactly when it passes and some slip would fail it" {
  set_time_limit(120s)
  var rng = random.new(2), tight = 0
  for _ in 0..100 {
    var plan = much_edited(edit rng)
    plan.room_to_spare = rng.below(31)
    for cue in Show.of(plan).cues {
      would_fail = cue.verdict is :clear
        and cue.featured is some(id)
        and not survives_every_slip(
          plan,
          cue.stage.without(id),
          cue.stage.pieces[id],
          plan.room_to_spare,
        )
      expect cue.is_tight == would_fail
      if cue.is_tight { tight += 1 }
    }
  }

  expect tight > 10
}

test "a product that fills its riser is safe, since it needn't fit after a slip" {
  level = Camera { height: 100, distance: 1000, tilt: 0, lens: 36 }
  comments = Overlay {
    kind: :comments,
    area: Area { left: 0, top: 500, right: 1000, bottom: 1000 },
  }

  phone = Phone { ..bare_phone, overlays: [comments] }
  plinth = riser().resized(Dimensions { width: 100, depth: 100, height: 80 })
  expect is_safe(stage_of([(plinth, at(400, 200)), (cube(), at(400, 200))]), 1, level, [phone], 30)
  expect not is_safe(stage_of([(cube(), at(400, 200))]), 0, level, [phone], 0)
}

test "a short slip can fail where the longest ones pass" {
  steep = Camera { height: 600, distance: 100, tilt: 70, lens: 50 }
  line = Overlay { kind: :buttons, area: Area { left: 0, top: 470, right: 1000, bottom: 471 } }
  outlook = Outlook(stage_of([]), steep, [Phone { ..bare_phone, overlays: [line] }])
  item = cube().relabeled(Label { width: 10, height: 10, lift: 0 })
  for y in [87, 117, 147] { expect outlook.suits(Piece { item, spot: at(400, y) }, 2) }
  expect not outlook.suits(Piece { item, spot: at(400, 117) }, 30)
}
