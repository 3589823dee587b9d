import random
import ./crew { Tape, follow_sheet }
import ./editing { Edit, apply, much_edited }
import ./moves { Position, position }
import ./samples { tea_shop }
import ./words { instruction }

fn follow_positions(plan: Plan) {
  var table = Map<Id, Position>()
  for index, cue in Show.of(plan).cues {
    for move in cue.moves {
      expect table.get(move.id) == move.from and move.from != move.to
      if move.to is some(to) { table[move.id] = to } else { _ = table.swap_remove(move.id) }
    }

    for id, _ in plan.items {
      expect table.get(id)?.spot == plan.turns[index].spots.get(id)
      expect table.get(id) == position(cue.stage, id)
    }
  }
}

// Returns the sentences that were followed.
fn follow_words(plan: Plan) -> ignorable List<Text> {
  show = Show.of(plan)
  tapes = show.marks.map((mark, letter) => Tape {
    letter,
    surface: mark.riser.map(id => plan.items[id].name) else "Table",
    from_left: mark.x,
    from_front: mark.y,
  })

  lists = show.cues.map(cue => cue.moves.map(move => instruction(move, cue, show.marks)))
  follow_sheet(plan, tapes, lists)
  lists.flat_map(list => list)
}

test "a crew that follows the move lists from a bare table sets every turn" (edits: List<Edit>) {
  var plan = tea_shop()
  for change in edits[..min(edits.size, 12)] { apply(edit plan, change) }
  follow_positions(plan)
  follow_words(plan)
}

test "so it does after long editing, which brings up every kind of sentence" {
  var rng = random.new(each(0..4)), sentences = List<Text>()
  for _ in 0..100 {
    plan = much_edited(edit rng)
    follow_positions(plan)
    sentences.append(follow_words(plan))
  }

  for words in ["Put ", "Move ", "Take ", " on ", " rides along ", " Leave "] {
    expect sentences.any(sentence => sentence.contains(words))
  }
}
