import random
import ./camera { Camera }
import ./editing { Edit, apply, ready_to_arrange, with_some_skips }
import ./helpers { at }
import ./items { Dimensions }
import ./samples { bare_table, product, riser, tea, tea_shop }
import ./show { Show }
import ./space { Point }
import ./stage { Spot, Table }

// The checks here are written from "Arranging the show" in README.md, and share nothing with the
// search for homes.

fn has_every_corner_aside(piece: Piece, plan: Plan) -> Bool {
  plan.phones.filter(phone => phone.is_chosen).all(phone => {
    var left = 0, right = 0
    for x in [piece.left(), piece.right()] {
      for y in [piece.front(), piece.back()] {
        for z in [0, Int(piece.item.size.height)] {
          seen = plan.camera.projection(plan.table.width, phone.shape).see(Point { x, y, z })
          if seen.rightward < -500 * seen.depth { left += 1 }
          if seen.rightward > 500 * seen.depth { right += 1 }
        }
      }
    }

    left == 8 or right == 8
  })
}

fn gap(a: Piece, b: Piece) -> Int {
  max(
    max(a.left() - b.right(), b.left() - a.right()),
    max(a.front() - b.back(), b.front() - a.back()),
  )
}

fn could_be_home(spot: Spot, id: Id, plan: Plan, show: Show) -> Bool {
  piece = Piece { item: plan.items[id], spot }
  spot.x % 10 == 0
    and spot.y % 10 == 0
    and plan.table.holds(piece)
    and show.cues.all(
      cue => cue.stage.pieces.all((other, it) => other == id or gap(piece, it) >= 20)
    )
    and has_every_corner_aside(piece, plan)
}

// Returns where each waiting product waits.
fn check_homes(plan: Plan) -> List<Spot?> {
  show = Show.of(plan)
  var homes = List<Spot?>()
  for id, item in plan.items {
    if item.is_riser() or item.is_pinned { continue }
    waits = show.cues
      .filter(cue => cue.featured != id or cue.verdict is not :clear)
      .map(cue => cue.stage.pieces.get(id)?.spot)
    if waits.is_empty() { continue }
    expect waits.all(spot => spot == waits[0])
    homes.push(waits[0])
    if waits[0] is some(home) {
      expect could_be_home(home, id, plan, show)
      continue
    }

    for y in 0..=plan.table.depth by 10 {
      for x in 0..=plan.table.width by 10 { expect not could_be_home(at(x, y), id, plan, show) }
    }
  }

  homes
}

test "each waiting product has one home, or there's none left for it" {
  set_time_limit(240s)
  var rng = random.new(1), homes = List<Spot?>()
  for _ in 0..200 {
    homes.append(check_homes(arranged(ready_to_arrange(edit rng))))
  }

  expect homes.count(it => it is none) > 50 and homes.count(it => it is not none) > 50
}

test "no turn gets worse, and only the outgoing and incoming products move between turns" {
  set_time_limit(240s)
  var rng = random.new(2)
  for _ in 0..200 {
    plan = ready_to_arrange(edit rng)
    (before, after) = (Show.of(plan).cues, Show.of(arranged(plan)).cues)
    for turn, cue in after {
      if before[turn].verdict is :clear {
        expect cue.verdict is :clear and (before[turn].is_tight or not cue.is_tight)
      }

      for move in cue.moves {
        item = plan.items[move.id]
        if turn == 0 or item.is_riser() or item.is_pinned { continue }
        expect move.id == cue.featured or move.id == after[turn - 1].featured
      }
    }
  }
}

test "only the spots of unpinned products change, and arranging again changes nothing" {
  set_time_limit(240s)
  var rng = random.new(3)
  for _ in 0..200 {
    before = ready_to_arrange(edit rng)
    after = arranged(before)
    expect Plan { ..after, turns: before.turns } == before and arranged(after) == after
    expect after.turns.map(it => (it.id, it.featured))
      == before.turns.map(it => (it.id, it.featured))
    for id, item in before.items {
      if not item.is_riser() and not item.is_pinned { continue }
      for turn in 0..before.turns.size {
        expect position(after.stage(turn), id) == position(before.stage(turn), id)
      }
    }
  }
}

fn layouts(plan: Plan) -> List<Map<Id, Spot>> { plan.turns.map(turn => turn.spots) }

test "arranging, new sizes and keeping a thing in place treat a skipped turn like any other" {
  set_time_limit(240s)
  var rng = random.new(4)
  for _ in 0..50 {
    var whole = ready_to_arrange(edit rng)
    var cut = with_some_skips(whole, edit rng)
    skips = cut.turns.map(turn => turn.is_skipped)
    (a, b) = (rng.below(8), rng.below(8))
    changes: List<Edit> = [:keep_here(a, b), :resize(a, b), :resize_table(a, b)]
    for change in changes {
      apply(edit whole, change)
      apply(edit cut, change)
      expect layouts(cut) == layouts(whole)
    }

    cut = arranged(cut)
    expect layouts(cut) == layouts(arranged(whole))
    expect cut.turns.map(turn => turn.is_skipped) == skips
  }
}

// A table with room for just one product on each side of the picture.
fn narrow_table(widths: [Int]) -> Plan {
  var plan = Plan { ..bare_table(), table: Table { width: 680, depth: 550 } }
  for width in widths {
    _ = plan.add_item(0, product("Box {width}", :jade, width, 100, 150))
  }

  plan
}

test "large products get the homes, but not one that never waits" {
  plan = arranged(narrow_table([90, 80, 86, 84]))
  expect plan.turns[0].spots.keys().sorted() == [1, 3, 4]
  expect check_homes(plan).size == 3
}

test "a pinned product that's off the table stays off, even in its own turn" {
  var plan = tea_shop()
  plan.items[tea].is_pinned = true
  plan.take_off(0, tea)
  expect Show.of(arranged(plan)).cues[0].verdict is :off_table
}

test "twelve products all get homes, and share two marks to be featured on" {
  var plan = Plan { ..bare_table(), table: Table { width: 1200, depth: 600 } }
  expect plan.put(0, plan.add_item(0, riser("Riser", 180, 140, 80)), at(600, 230))
  products = [
    ("Lipstick", 20, 20, 80),
    ("Serum", 40, 40, 110),
    ("Cream", 70, 70, 50),
    ("Shampoo", 80, 50, 220),
    ("Mask box", 130, 30, 170),
    ("Gift set", 280, 90, 200),
    ("Toner", 50, 50, 170),
    ("Palette", 150, 20, 100),
    ("Perfume", 60, 40, 100),
    ("Sunscreen", 50, 30, 130),
    ("Dryer box", 240, 100, 260),
    ("Cotton", 110, 80, 120),
  ]
  for (name, width, depth, height) in products {
    item = product(name, :jade, 100, 70, 140).resized(Dimensions { width, depth, height })
    id = plan.add_item(0, item)
    if plan.turns[0].featured != id { plan.add_turn(id) }
  }

  plan = arranged(plan)
  show = Show.of(plan)
  expect show.cues.size == 12 and show.marks.size == 15
  for cue in show.cues {
    piece = cue.stage.pieces[cue.featured else panic("each turn has a product")]
    is_large = piece.item.name == "Gift set" or piece.item.name == "Dryer box"
    expect piece.spot == if is_large { at(440, 370) } else { at(600, 230) }
    expect cue.verdict is :clear and not cue.is_tight
  }

  expect check_homes(plan).count(home => home is not none) == 12
}

test "the largest and smallest measurements can be arranged" {
  set_time_limit(240s)
  camera = Camera {
    height: each(50, 1500),
    distance: each(100, 2500),
    tilt: each(0, 70),
    lens: each(13, 120),
  }

  extent = each(300, 2400)
  var plan = Plan {
    ..bare_table(),
    camera,
    table: Table { width: extent, depth: extent },
    room_to_spare: 30,
  }

  _ = plan.add_item(0, riser("Plinth", 600, 600, 600))
  _ = plan.add_item(0, product("Crate", :jade, 600, 600, 600))
  speck =
    product("Speck", :rose, 100, 100, 100).resized(Dimensions { width: 10, depth: 10, height: 10 })
  plan.add_turn(plan.add_item(0, speck))
  expect check_homes(arranged(plan)).size == 2
}
