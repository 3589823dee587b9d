// A plan, worked out turn by turn. Both the screen and the printout are drawn from this.
import ./items { Id }
import ./marks { Mark, are_all_different, lettered, mark_under, marks_for }
import ./moves { Move, are_the_changes, moves_between, position }
import ./ordering { Routine, can_be_followed, routine_for }
import ./plan { Plan, Turn }
import ./safety { is_safe, stands_safely }
import ./setting { is_set_from, set_table }
import ./stage { Stage }
import ./verdict { Verdict, judge, passes }

// The moves lead from `before`, which is the table of the turn at `follows`: the latest earlier one
// that isn't skipped. If there's none, it's a bare table. A skipped turn has no moves.
// The things in `lifted` are picked up first, and stay lifted until their own moves come.
// A turn is tight if it passes, but without the plan's room to spare.
pub data Cue {
  key turn_id: Int,
  featured: Id?,
  is_skipped: Bool,
  follows: Int?,
  before: Stage,
  stage: Stage,
  verdict: Verdict,
  is_tight: Bool,
  lifted: List<Id>,
  moves: List<Move>,
}

// Skipped turns have cues and marks too, so that skipping one changes no number and no letter.
pub data Show { cues: List<Cue>, marks: Map<Mark, Text> }

pub fn Show.of(plan: Plan) -> Show {
  claim result.cues.size == plan.turns.size
  claim every index, cue in result.cues { is_cue_for(cue, plan.turns[index], plan) }
  claim every index in 0..result.cues.size { has_the_right_moves(index, result.cues) }

  // Everything has a mark to stand on, no mark is unused, and no two share a letter.
  claim every cue in result.cues {
    every _, piece in cue.stage.pieces { result.marks.has(mark_under(piece, cue.stage)) }
  }

  claim every mark, _ in result.marks {
    any cue in result.cues {
      any _, piece in cue.stage.pieces { mark_under(piece, cue.stage) == mark }
    }
  }

  claim are_all_different(result.marks)

  // The marks come from the layouts alone, whatever is skipped.
  claim identical(result.marks, lettered(marks_for(result.cues.map(cue => cue.stage))))

  var cues = List<Cue>(), follows: Int? = none, before = Stage(plan.table)
  for index, turn in plan.turns {
    invariant cues.size == index and starts_from(before, follows, index, cues)
    invariant every done, cue in cues { is_cue_for(cue, plan.turns[done], plan) }
    invariant every done in 0..index { has_the_right_moves(done, cues) }

    stage = plan.stage(index)
    verdict = judge(stage, turn.featured, plan.camera, plan.phones)
    is_tight = verdict is :clear
      and not is_safe(stage, turn.featured, plan.camera, plan.phones, plan.room_to_spare)
    Routine { lifted, moves } = if turn.is_skipped {
      Routine { lifted: [], moves: [] }
    } else {
      routine_for(moves_between(before, stage), before, stage)
    }

    cues.push(Cue {
      turn_id: turn.id,
      featured: turn.featured,
      is_skipped: turn.is_skipped,
      follows,
      before,
      stage,
      verdict,
      is_tight,
      lifted,
      moves,
    })

    if not turn.is_skipped { (follows, before) = (index, stage) }
  }

  Show { marks: lettered(marks_for(cues.map(cue => cue.stage))), cues }
}

// A cue's table and verdict come from its turn's own spots and product, and nothing else, so no
// skip can change them. Beside where each comes from is what that makes true of it.
spec fn is_cue_for(cue: Cue, turn: Turn, plan: Plan) -> Bool {
  cue.turn_id == turn.id
    and cue.featured == turn.featured
    and cue.is_skipped == turn.is_skipped
    and identical(cue.stage, set_table(plan.table, plan.items, turn.spots))
    and is_set_from(cue.stage, plan.table, plan.items, turn.spots)
    and identical(cue.verdict, judge(cue.stage, turn.featured, plan.camera, plan.phones))
    and (cue.verdict is :clear) == passes(cue.stage, turn.featured, plan.camera, plan.phones)
    and cue.verdict.is_right_about(cue.stage, turn.featured, plan.camera, plan.phones)
    and cue.is_tight
      == (cue.verdict is :clear
        and not stands_safely(
          cue.stage, turn.featured, plan.camera, plan.phones, plan.room_to_spare,
        ))
}

// A turn's moves lead to its table from the one that the crew last set.
spec fn has_the_right_moves(index: Int, cues: [Cue]) -> Bool {
  cue = cues[index]
  starts_from(cue.before, cue.follows, index, cues)
    and if cue.is_skipped {
      cue.moves.is_empty() and cue.lifted.is_empty()
    } else {
      are_the_changes(cue.moves, cue.before, cue.stage)
        and can_be_followed(cue.lifted, cue.moves, cue.before, cue.stage)
    }
}

spec fn starts_from(before: Stage, follows: Int?, index: Int, cues: [Cue]) -> Bool {
  last = follows
    else return before.pieces.is_empty() and every at in 0..index { cues[at].is_skipped }
  0 <= last < index
    and not cues[last].is_skipped
    and identical(before, cues[last].stage)
    and every at in last + 1..index { cues[at].is_skipped }
}

// Skipping turns changes no turn's layout, number or verdict, and no mark's letter.
pub proof fn skipping_changes_only_moves(before: Plan, after: Plan) {
  require after.differs_only_in(:skips, before)
  claim if Show.of(before) returns was and Show.of(after) returns now {
    identical(now.marks, was.marks)
      and now.cues.size == was.cues.size
      and every index, cue in now.cues {
        cue.turn_id == was.cues[index].turn_id
          and identical(cue.stage, was.cues[index].stage)
          and identical(cue.verdict, was.cues[index].verdict)
          and cue.is_tight == was.cues[index].is_tight
      }
  }
}

pub fn Show.is_all_skipped(self) -> Bool { @cues.all(cue => cue.is_skipped) }

// The items that stand on a mark in any turn.
pub fn Show.users_of(self, mark: Mark) -> List<Id> {
  var users = Set<Id>()
  for cue in @cues {
    for id, piece in cue.stage.pieces {
      if mark_under(piece, cue.stage) == mark { users.add(id) }
    }
  }

  users.keys()
}

// The turns in which an item isn't where it is in this one, counting its height.
pub fn Show.turns_unlike(self, turn: Int, id: Id) -> List<Int> {
  claim every at, cue in @cues {
    result.has(at) == (position(cue.stage, id) != position(@cues[turn].stage, id))
  }

  here = position(@cues[turn].stage, id)
  var turns = List<Int>()
  for at, cue in @cues {
    if position(cue.stage, id) != here { turns.push(at) }
  }

  turns
}
