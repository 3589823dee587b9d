// A product stands on whatever is under it, so an edit can lift or drop one without touching it.
import ./items { Id }
import ./moves { position }
import ./show { Show }
import ./stage { Stage }

// The products that are still on the table after an edit but not on the same thing, in any turn.
pub fn lifted_or_dropped(before: Show, after: Show) -> Set<Id> {
  var found = Set<Id>()
  for cue in after.cues {
    was = before.cues.first_where(it => it.turn_id == cue.turn_id) else continue
    for id, _ in cue.stage.pieces {
      if has_new_footing(id, was.stage, cue.stage) { found.add(id) }
    }
  }

  found
}

fn has_new_footing(id: Id, before: Stage, after: Stage) -> Bool {
  was = before.pieces.get(id) else return false
  piece = after.pieces.get(id) else return false
  before.riser_under(was) != after.riser_under(piece)
}

// Nothing changes height unnoticed, unless it rises with its own riser.
pub proof fn a_new_height_is_noticed(id: Id, before: Stage, after: Stage) {
  claim if position(before, id) is some(from)
      and position(after, id) is some(to)
      and from.elevation != to.elevation {
    has_new_footing(id, before, after) or any riser, base in after.pieces {
      base.carries(after.pieces[id])
        and before.pieces.get(riser)?.carries(before.pieces[id]) == true
    }
  }
}
