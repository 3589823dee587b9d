// A plan, worked out turn by turn. Both the screen and the printout are drawn from this.
import ./items { Id }
import ./marks { Mark, are_all_different, lettered, mark_under, marks_for }
import ./moves { Move, are_the_changes, moves_between, position }
import ./ordering { Routine, can_be_followed, routine_for }
import ./placing { is_set_from }
import ./plan { Plan }
import ./safety { is_safe, stands_safely }
import ./stage { Stage }
import ./verdict { Verdict, judge, passes }

// The moves lead from `before`, which is the previous turn's table, or a bare one for the first.
// The things in `lifted` are picked up before any of them, and held until their own moves come.
// A turn is tight if it passes, but without the plan's room to spare.
pub data Cue {
  key turn_id: Int,
  featured: Id?,
  before: Stage,
  stage: Stage,
  verdict: Verdict,
  is_tight: Bool,
  lifted: List<Id>,
  moves: List<Move>,
}

pub data Show { cues: List<Cue>, marks: Map<Mark, Text> }

pub fn Show.of(plan: Plan) -> Show {
  claim result.cues.size == plan.turns.size
  claim every index in 0..result.cues.size { is_cue_for(plan, index, result.cues) }

  // Everything has a mark to stand on, no mark is unused, and no two share a letter.
  claim every cue in result.cues {
    every _, piece in cue.stage.pieces { result.marks.has(mark_under(piece, cue.stage)) }
  }

  claim every mark, _ in result.marks {
    any cue in result.cues {
      any _, piece in cue.stage.pieces { mark_under(piece, cue.stage) == mark }
    }
  }

  claim are_all_different(result.marks)

  var cues = List<Cue>(), before = Stage(plan.table)
  for index, turn in plan.turns {
    invariant cues.size == index and starts_from(before, index, cues)
    invariant every done in 0..index { is_cue_for(plan, done, cues) }

    stage = plan.stage(index)
    verdict = judge(stage, turn.featured, plan.camera, plan.phones)
    is_tight = verdict is :clear
      and not is_safe(stage, turn.featured, plan.camera, plan.phones, plan.room_to_spare)
    Routine { lifted, moves } = routine_for(moves_between(before, stage), before, stage)
    cues.push(Cue {
      turn_id: turn.id,
      featured: turn.featured,
      before,
      stage,
      verdict,
      is_tight,
      lifted,
      moves,
    })

    before = stage
  }

  Show { marks: lettered(marks_for(cues.map(cue => cue.stage))), cues }
}

// A turn is judged on its own spots and its own product, and its moves start from the turn before.
spec fn is_cue_for(plan: Plan, index: Int, cues: [Cue]) -> Bool {
  (turn, cue) = (plan.turns[index], cues[index])
  cue.turn_id == turn.id
    and cue.featured == turn.featured
    and is_set_from(cue.stage, plan.table, plan.items, turn.spots)
    and (cue.verdict is :clear) == passes(cue.stage, turn.featured, plan.camera, plan.phones)
    and cue.verdict.is_right_about(cue.stage, turn.featured, plan.camera, plan.phones)
    and cue.is_tight
      == (cue.verdict is :clear
        and not stands_safely(
          cue.stage, turn.featured, plan.camera, plan.phones, plan.room_to_spare,
        ))
    and starts_from(cue.before, index, cues)
    and are_the_changes(cue.moves, cue.before, cue.stage)
    and can_be_followed(cue.lifted, cue.moves, cue.before, cue.stage)
}

spec fn starts_from(before: Stage, index: Int, cues: [Cue]) -> Bool {
  if index == 0 { before.pieces.is_empty() } else { identical(before, cues[index - 1].stage) }
}

// The items that stand on a mark in any turn.
pub fn Show.users_of(self, mark: Mark) -> List<Id> {
  var users = Set<Id>()
  for cue in @cues {
    for id, piece in cue.stage.pieces {
      if mark_under(piece, cue.stage) == mark { users.add(id) }
    }
  }

  users.keys()
}

// The turns in which an item isn't where it is in this one, counting its height.
pub fn Show.turns_unlike(self, turn: Int, id: Id) -> List<Int> {
  claim every at, cue in @cues {
    result.has(at) == (position(cue.stage, id) != position(@cues[turn].stage, id))
  }

  here = position(@cues[turn].stage, id)
  var turns = List<Int>()
  for at, cue in @cues {
    if position(cue.stage, id) != here { turns.push(at) }
  }

  turns
}
