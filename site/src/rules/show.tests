import random
import ./crew { Tape, follow_sheet }
import ./editing { Edit, apply, much_edited, with_some_skips }
import ./helpers { at, cube, riser }
import ./items { Dimensions, Item }
import ./moves { Position, position }
import ./samples { bare_table, tea_shop }
import ./words { first_lift, instruction }

fn follow_positions(plan: Plan) {
  var table = Map<Id, Position>()
  for index, cue in Show.of(plan).cues {
    for move in cue.moves {
      expect table.get(move.id) == move.from and move.from != move.to
      if move.to is some(to) { table[move.id] = to } else { _ = table.swap_remove(move.id) }
    }

    if plan.turns[index].is_skipped { continue }
    for id, _ in plan.items {
      expect table.get(id)?.spot == plan.turns[index].spots.get(id)
      expect table.get(id) == position(cue.stage, id)
    }
  }
}

// Returns the sentences that were followed.
fn follow_words(plan: Plan) -> ignorable List<Text> {
  show = Show.of(plan)
  tapes = show.marks.map((mark, letter) => Tape {
    letter,
    surface: mark.riser.map(id => plan.items[id].name) else "Table",
    from_left: mark.x,
    from_front: mark.y,
  })

  lists = show.cues.map(cue => {
    var lines = cue.moves.map(move => instruction(move, cue, show.marks))
    if first_lift(cue) is some(line) { lines.insert(0, line) }
    lines
  })

  follow_sheet(plan, tapes, lists)
  lists.flat_map(list => list)
}

test "a crew that follows the move lists from a bare table sets every turn" (edits: List<Edit>) {
  var plan = tea_shop()
  for change in edits[..min(edits.size, 12)] { apply(edit plan, change) }
  follow_positions(plan)
  follow_words(plan)
}

test "a crew sets every turn after long editing, which brings up every kind of sentence" {
  var rng = random.new(each(0..4)), sentences = List<Text>()
  for _ in 0..100 {
    plan = much_edited(edit rng)
    follow_positions(plan)
    sentences.append(follow_words(plan))
  }

  for words in ["Put ", "Move ", "Take ", " on ", " rides along ", " Leave ", "First lift "] {
    expect sentences.any(sentence => sentence.contains(words))
  }
}

// Three risers and six products change places on a few spots, so that they get in each other's way.
fn reshuffled(edit rng: random.Rng) -> Plan {
  var plan = bare_table()
  for index in 0..9 {
    item = if index % 3 == 1 {
      riser(if index == 1 { 50 } else { 80 })
    } else {
      cube()
    }

    _ = plan.add_item(0, Item { ..item, name: "Thing {index}" })
  }

  for turn in 1..6 {
    plan.turns.push(Turn { ..plan.turns[turn - 1], id: turn + 1 })
    for _ in 0..rng.below(20) {
      (id, spot) = (1 + rng.below(9), at(150 + 50 * rng.below(9), 100 * rng.below(3)))
      if rng.below(4) == 0 { plan.take_off(turn, id) } else { _ = plan.put(turn, id, spot) }
    }
  }

  plan
}

test "on a crowded table the crew never finds a place taken, and lifts nothing that it needn't" {
  set_time_limit(240s)
  var rng = random.new(1)
  for _ in 0..300 { follow_words(reshuffled(edit rng)) }
}

// Risers of one height are dealt out afresh in each turn, under products that mostly stay put.
fn with_changing_risers(edit rng: random.Rng) -> Plan {
  var plan = bare_table()
  sachet = cube().resized(Dimensions { width: 30, depth: 30, height: 50 })
  sites = [at(130, 130), at(330, 280), at(530, 130)]
  for index in 0..10 {
    item = if index < 4 { riser() } else { sachet }
    plan.items[index] = Item { ..item, name: "Thing {index}" }
  }

  plan.turns = List.filled_by(8, turn => Turn { id: turn + 1, featured: none, spots: Map() })
  for turn in 0..8 {
    var risers = [0, 1, 2, 3]
    if rng.below(2) == 0 { rng.shuffle(edit risers) }
    for index, site in sites {
      spot = at(site.x - 40 + 40 * rng.below(3), site.y - 120 + 40 * rng.below(3))
      _ = plan.put(turn, risers[index], spot)
      _ = plan.put(turn, 4 + index, site)
      _ = plan.put(turn, 7 + index, at(site.x + 30 + 10 * (rng.below(4) / 3), site.y))
    }
  }

  plan
}

test "however risers change under products that stay, the crew is never left with one in midair" {
  set_time_limit(240s)
  var rng = random.new(4), sentences = List<Text>()
  for _ in 0..200 {
    sentences.append(follow_words(with_changing_risers(edit rng)))
  }

  for words in ["table. Hold ", "clear. Hold ", "under it. Hold ", " Leave "] {
    expect sentences.any(sentence => sentence.contains(words))
  }

  // A riser that's lifted is taken from under its product, even if it's only going to slide.
  expect sentences.any(
    it => it.starts_with("First lift Thing 1 clear.") and it.ends_with("Thing 1 is under it.")
  )
}

test "whichever turns are skipped, the crew sets each of the others from the table that it has" {
  set_time_limit(240s)
  var rng = random.new(2)
  for _ in 0..100 {
    for whole in [much_edited(edit rng), reshuffled(edit rng)] {
      plan = with_some_skips(whole, edit rng)
      follow_positions(plan)
      follow_words(plan)
    }
  }
}

test "skipping changes no turn's layout, number or verdict, and no mark's letter" {
  var rng = random.new(3)
  for _ in 0..100 {
    plan = much_edited(edit rng)
    (whole, cut) = (Show.of(plan), Show.of(with_some_skips(plan, edit rng)))
    expect cut.cues.map(it => (it.turn_id, it.stage, it.verdict, it.is_tight))
      == whole.cues.map(it => (it.turn_id, it.stage, it.verdict, it.is_tight))
    expect cut.marks.keys() == whole.marks.keys() and cut.marks == whole.marks
  }
}
