// Arranges a whole show: each featured product where it passes, and the rest out of the picture.
import ./featuring { feature_each }
import ./homes { find_homes }
import ./items { Id }
import ./plan { Plan }
import ./stage { Piece, Stage }

pub fn arranged(plan: Plan) -> Plan {
  featured = feature_each(plan, List.filled_by(plan.turns.size, turn => plan.stage(turn)))
  homes = find_homes(plan, featured)
  var after = copy plan
  for turn, stage in featured { after.set_stage(turn, with_the_rest_at_home(stage, homes)) }

  after
}

fn with_the_rest_at_home(featured: Stage, homes: Map<Id, Piece>) -> Stage {
  var stage = featured
  for id, home in homes {
    if featured.pieces.has(id) { continue }
    if not stage.add(id, home) { panic("a home is free in every turn") }
  }

  stage
}
