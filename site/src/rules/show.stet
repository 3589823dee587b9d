// A plan, worked out turn by turn. Both the screen and the printout are drawn from this.
import ./items { Id }
import ./marks { Mark, lettered, mark_under, marks_for }
import ./moves { Move, moves_between }
import ./plan { Plan }
import ./stage { Stage }
import ./verdict { Verdict, judge }

// The moves lead from `before`, which is the previous turn's table, or a bare one for the first.
pub data Cue {
  key turn_id: Int,
  featured: Id?,
  before: Stage,
  stage: Stage,
  verdict: Verdict,
  moves: List<Move>,
}

pub data Show { cues: List<Cue>, marks: Map<Mark, Text> }

pub fn Show.of(plan: Plan) -> Show {
  var cues = List<Cue>(), before = Stage(plan.table)
  for index, turn in plan.turns {
    stage = plan.stage(index)
    verdict = judge(stage, turn.featured, plan.camera, plan.phones)
    moves = moves_between(before, stage)
    cues.push(Cue { turn_id: turn.id, featured: turn.featured, before, stage, verdict, moves })
    before = stage
  }

  Show { marks: lettered(marks_for(cues.map(cue => cue.stage))), cues }
}

// The items that stand on a mark in any turn.
pub fn Show.users_of(self, mark: Mark) -> List<Id> {
  var users = Set<Id>()
  for cue in @cues {
    for id, piece in cue.stage.pieces {
      if mark_under(piece, cue.stage) == mark { users.add(id) }
    }
  }

  users.keys()
}
