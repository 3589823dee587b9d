// Arranges a whole show: each featured product where it passes, and the rest out of the picture.
import ./featuring { feature_each, has_a_safe_choice, is_well_featured, takes_a_safe_choice }
import ./homes { a_home_hides_no_label, are_homes, find_homes, is_out_of_shot }
import ./items { Id }
import ./moves { position }
import ./plan { Plan }
import ./safety { Room, is_safe_among, is_slip_of, stands_safely }
import ./setting { fits, is_set_from }
import ./space { Face }
import ./stage { Piece, Stage, have_the_same_fixed_things }
import ./verdict { is_hidden_by, label_of, passes }

pub fn arranged(plan: Plan) -> Plan {
  claim result.differs_only_in(:spots, plan)

  // Risers and pinned products stay, no turn gets worse, and each is safe if it can be.
  claim every turn in 0..plan.turns.size {
    every after: Stage {
      if is_table_of(after, result, turn) {
        is_arranged_from(after, plan.stage(turn), plan.turns[turn].featured, plan)
      }
    }
  }

  // Between turns, no unpinned product moves but the outgoing and incoming ones. That's so of any
  // two turns, since those between them may be skipped.
  claim every turn in 1..plan.turns.size {
    every earlier: Int, from: Stage, to: Stage {
      if earlier < turn and is_table_of(from, result, earlier) and is_table_of(to, result, turn) {
        every id, item in plan.items {
          item.is_fixed()
            or plan.turns[earlier].featured == id
            or plan.turns[turn].featured == id
            or position(from, id) == position(to, id)
        }
      }
    }
  }

  stages = List.filled_by(plan.turns.size, turn => plan.stage(turn))
  featured = feature_each(plan, stages)
  homes = find_homes(plan, featured)
  next = with_tables(plan, featured, homes)
  prove every turn in 0..plan.turns.size {
    every after: Stage {
      if is_table_of(after, next, turn) {
        is_arranged_from(after, stages[turn], plan.turns[turn].featured, plan)
          and the_rest_are_at_home(after, plan.turns[turn].featured, homes, plan)
      }
    }
  } by {
    if is_table_of(after, next, turn) {
      homes_spoil_nothing(
        after,
        stages[turn],
        featured,
        turn,
        plan.turns[turn].featured,
        homes,
        plan,
      )
    }
  }

  next
}

fn with_tables(plan: Plan, featured: [Stage], homes: Map<Id, Piece>) -> Plan {
  proved require featured.size == plan.turns.size
    and every stage in featured { plan.could_set(stage) }
  proved require every id, home in homes { plan.items.get(id) == home.item }
  claim result.differs_only_in(:spots, plan)
  claim every turn, stage in featured {
    every after: Stage {
      if is_table_of(after, result, turn) { adds_homes(after, stage, homes) }
    }
  }

  var next = copy plan
  for turn, stage in featured {
    invariant next.differs_only_in(:spots, plan)
    invariant every done in 0..turn {
      every after: Stage {
        if is_table_of(after, next, done) { adds_homes(after, featured[done], homes) }
      }
    }

    whole = with_the_rest_at_home(stage, homes)
    next.set_stage(turn, whole)
    prove every id, _ in whole.pieces { fits(id, next.table, next.items, next.turns[turn].spots) }
    prove every after: Stage {
      if is_table_of(after, next, turn) { adds_homes(after, stage, homes) }
    }
  }

  next
}

fn with_the_rest_at_home(featured: Stage, homes: Map<Id, Piece>) -> Stage {
  claim adds_homes(result, featured, homes)

  var stage = featured
  for id, home in homes {
    if featured.pieces.has(id) { continue }
    if not stage.add(id, home) { panic("a home is free in every turn") }
  }

  stage
}

// The rest of this file is for the claims.

// This is all that's known of the table that a Show has for the turn.
spec fn is_table_of(stage: Stage, plan: Plan, turn: Int) -> Bool {
  plan.turns.get(turn) is some(it) and is_set_from(stage, plan.table, plan.items, it.spots)
}

spec fn is_arranged_from(after: Stage, before: Stage, featured: Id?, plan: Plan) -> Bool {
  opaque

  (camera, phones, room) = (plan.camera, plan.phones, plan.room_to_spare)
  (every id, item in plan.items {
    if item.is_fixed() { position(after, id) == position(before, id) }
  })
    and (if passes(before, featured, camera, phones) { passes(after, featured, camera, phones) })
    and (if stands_safely(before, featured, camera, phones, room) {
      stands_safely(after, featured, camera, phones, room)
    })
    and takes_a_safe_choice(after, before, featured, plan, room)
    and takes_a_safe_choice(after, before, featured, plan, 0)
}

spec fn adds_homes(after: Stage, stage: Stage, homes: Map<Id, Piece>) -> Bool {
  after.table == stage.table and every id: Id {
    after.pieces.get(id) == if stage.pieces.has(id) { stage.pieces.get(id) } else { homes.get(id) }
  }
}

spec fn the_rest_are_at_home(
  stage: Stage,
  featured: Id?,
  homes: Map<Id, Piece>,
  plan: Plan,
) -> Bool {
  every id, item in plan.items {
    if not item.is_fixed() and featured != id {
      position(stage, id)?.spot == homes.get(id)?.spot
        and (position(stage, id)?.elevation else 0) == 0
    }
  }
}

proof fn homes_spoil_nothing(
  after: Stage,
  before: Stage,
  stages: [Stage],
  turn: Int,
  featured: Id?,
  homes: Map<Id, Piece>,
  plan: Plan,
) {
  require 0 <= turn < stages.size,
    plan.could_set(before),
    is_well_featured(stages[turn], before, featured, plan)
  require are_homes(homes, plan, stages), adds_homes(after, stages[turn], homes)
  claim is_arranged_from(after, before, featured, plan)
  claim the_rest_are_at_home(after, featured, homes, plan)

  heights_depend_on_fixed_things(after, before)
  prove every id, item in plan.items {
    if item.is_fixed() { position(after, id) == position(before, id) }
  }

  if featured is some(id) {
    safety_is_kept(after, stages[turn], before, id, plan, plan.room_to_spare)
    safety_is_kept(after, stages[turn], before, id, plan, 0)
  }

  passing_needs_no_room(before, featured, plan)
  passing_needs_no_room(after, featured, plan)
  unfold is_arranged_from(after, before, featured, plan)
}

proof fn passing_needs_no_room(stage: Stage, featured: Id?, plan: Plan) {
  claim passes(stage, featured, plan.camera, plan.phones)
    == stands_safely(stage, featured, plan.camera, plan.phones, 0)
}

// `between` is the table without its waiting products.
proof fn safety_is_kept(
  after: Stage,
  between: Stage,
  before: Stage,
  id: Id,
  plan: Plan,
  room: Room,
) {
  require plan.could_set(before), is_well_featured(between, before, id, plan)
  require takes_a_safe_choice(between, before, id, plan, room)
  require adds_nothing_in_shot(after, between, plan)
  require if between.pieces.has(id) { after.pieces.get(id) == between.pieces.get(id) }
  claim if stands_safely(before, id, plan.camera, plan.phones, room)
      or has_a_safe_choice(id, before, plan, room) {
    stands_safely(after, id, plan.camera, plan.phones, room)
  }

  if stands_safely(before, id, plan.camera, plan.phones, room) {
    if before.pieces[id].item.is_fixed() {
      stays_safe(between, before, id, plan, room)
    } else {
      its_own_spot_is_a_safe_choice(before.fixed_part(), before, id, plan, room)
    }
  }

  // So it's safe before the waiting products come back, and they're all out of the picture.
  if stands_safely(between, id, plan.camera, plan.phones, room) {
    stays_safe(after, between, id, plan, room)
  }
}

spec fn adds_nothing_in_shot(after: Stage, before: Stage, plan: Plan) -> Bool {
  after.table == plan.table
    and before.table == plan.table
    and have_the_same_fixed_things(after, before)
    and every id, piece in after.pieces {
      before.pieces.get(id) == piece or is_out_of_shot(piece, plan)
    }
}

proof fn stays_safe(after: Stage, before: Stage, id: Id, plan: Plan, room: Room) {
  require adds_nothing_in_shot(after, before, plan), after.pieces.get(id) == before.pieces.get(id)
  require stands_safely(before, id, plan.camera, plan.phones, room)
  claim stands_safely(after, id, plan.camera, plan.phones, room)

  heights_depend_on_fixed_things(after, before)
  prove label_of(after, id) == label_of(before, id)
  if label_of(before, id) is some(label) {
    spec eye = plan.camera.eye(plan.table.width)
    prove every _, piece in after.pieces { not is_hidden_by(after.block(piece), label, eye) } by {
      if is_out_of_shot(piece, plan) { a_home_hides_no_label(piece, after, label, plan) }
    }

    prove every slipped: Face {
      every other, piece in after.pieces {
        if is_slip_of(slipped, label, room) and other != id {
          not is_hidden_by(after.block(piece), slipped, eye)
        }
      }
    } by {
      if is_slip_of(slipped, label, room) and is_out_of_shot(piece, plan) {
        a_home_hides_no_label(piece, after, slipped, plan)
      }
    }
  }
}

proof fn its_own_spot_is_a_safe_choice(fixed: Stage, stage: Stage, id: Id, plan: Plan, room: Room) {
  require fixed.table == stage.table,
    have_the_same_fixed_things(fixed, stage),
    every _, piece in fixed.pieces { piece.item.is_fixed() }
  require stage.pieces.has(id),
    not fixed.pieces.has(id),
    stands_safely(stage, id, plan.camera, plan.phones, room)
  claim is_safe_among(fixed, stage.pieces[id], plan.camera, plan.phones, room)

  unfold stands_safely(stage, id, plan.camera, plan.phones, room)
  unfold is_safe_among(fixed, stage.pieces[id], plan.camera, plan.phones, room)
  heights_depend_on_fixed_things(fixed, stage)
}

proof fn heights_depend_on_fixed_things(a: Stage, b: Stage) {
  require have_the_same_fixed_things(a, b)
  claim every piece: Piece { a.elevation(piece) == b.elevation(piece) }
  claim every piece: Piece { a.block(piece) == b.block(piece) }
}
