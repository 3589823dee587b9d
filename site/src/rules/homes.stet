// The second half of arranging a show, which finds each waiting product a home out of the picture.
import ./camera { Projection, screen_middle }
import ./grid { is_at_whole_centimeters, whole_centimeters }
import ./items { Id, Item }
import ./plan { Plan }
import ./screen { is_on_screen, is_partly_off_screen }
import ./space { Block, Face, FinePoint, Point, on_the_way }
import ./span { Rational }
import ./stage { Piece, Stage }
import ./verdict { is_clear_on, is_hidden_by }

// The least gap between a home and anything else.
const elbow_room = 20

// `stages` has each turn's table without its waiting products. The largest choose first, and pack
// in from the table's sides, where the most is out of the picture.
pub fn find_homes(plan: Plan, stages: [Stage]) -> Map<Id, Piece> {
  claim are_homes(result, plan, stages)

  width = plan.table.width
  spots = whole_centimeters(plan.table).sorted_by(spot => (min(spot.x, width - spot.x), spot.y))
  projections = plan.phones
    .filter(phone => phone.is_chosen)
    .map(phone => plan.camera.projection(width, phone.shape))
  standing = all_pieces(stages)

  // A product that's featured in every turn never waits, so it takes no home from the rest.
  waiting = plan.items
    .filter((id, item) => not item.is_fixed() and stages.any(stage => not stage.pieces.has(id)))
    .keys()
    .sorted_by(id => -footprint(plan.items[id]))

  var homes = Map<Id, Piece>()
  for id in waiting {
    invariant are_homes(homes, plan, stages)

    item = plan.items[id]
    free = spots.first_where(spot => {
      home = Piece { item, spot }
      plan.table.holds(home)
        and projections.all(projection => is_beside_picture(home, projection))
        and homes.all((_, piece) => are_well_apart(home, piece))
        and standing.all(((other, piece)) => other == id or are_well_apart(home, piece))
    })

    found = Piece { item, spot: free else continue }
    prove waiting.has(id) and not item.is_fixed()
    prove is_at_whole_centimeters(found.spot, plan.table) and is_out_of_shot(found, plan)
    prove every stage in stages {
      every other, piece in stage.pieces { other == id or are_well_apart(found, piece) }
    }

    homes[id] = found
  }

  homes
}

fn all_pieces(stages: [Stage]) -> List<(Id, Piece)> {
  claim every stage in stages {
    every id, piece in stage.pieces { result.has((id, piece)) }
  }

  var pieces = Set<(Id, Piece)>()
  for stage in stages {
    for id, piece in stage.pieces { pieces.add((id, piece)) }
  }

  prove every stage in stages {
    every id, piece in stage.pieces { pieces.has((id, piece)) }
  }

  pieces.keys()
}

fn footprint(item: Item) -> Int { item.size.width * item.size.depth }

fn are_well_apart(a: Piece, b: Piece) -> Bool {
  a.right() + elbow_room <= b.left()
    or b.right() + elbow_room <= a.left()
    or a.back() + elbow_room <= b.front()
    or b.back() + elbow_room <= a.front()
}

// Whether a piece on the table is wholly to the left or right of the picture. The camera is level
// or looks down, so the picture is widest at the bottom of the piece's back.
fn is_beside_picture(piece: Piece, projection: Projection) -> Bool {
  claim result == lies_beside(piece, projection)

  left = projection.see(Point { x: piece.left(), y: piece.back(), z: 0 })
  right = projection.see(Point { x: piece.right(), y: piece.back(), z: 0 })
  right.rightward < -screen_middle * right.depth or left.rightward > screen_middle * left.depth
}

// The rest of this file is for the claims.

pub spec fn are_homes(homes: Map<Id, Piece>, plan: Plan, stages: [Stage]) -> Bool {
  every id, home in homes {
    plan.items.get(id) == home.item
      and not home.item.is_fixed()
      and plan.table.holds(home)
      and is_at_whole_centimeters(home.spot, plan.table)
      and is_out_of_shot(home, plan)
      and (every other, piece in homes { other == id or are_well_apart(home, piece) })
      and every stage in stages {
        every other, piece in stage.pieces { other == id or are_well_apart(home, piece) }
      }
  }
}

pub spec fn is_out_of_shot(piece: Piece, plan: Plan) -> Bool {
  every phone in plan.phones {
    if phone.is_chosen {
      lies_beside(piece, plan.camera.projection(plan.table.width, phone.shape))
    }
  }
}

// This is `is_beside_picture` in numbers that can't overflow.
spec fn lies_beside(piece: Piece, projection: Projection) -> Bool {
  left = projection.see_fine(FinePoint { x: piece.left(), y: piece.back(), z: 0, under: 1 })
  right = projection.see_fine(FinePoint { x: piece.right(), y: piece.back(), z: 0, under: 1 })
  right.rightward < -screen_middle * right.depth or left.rightward > screen_middle * left.depth
}

pub proof fn a_home_hides_no_label(home: Piece, stage: Stage, label: Face, plan: Plan) {
  require is_out_of_shot(home, plan), plan.phones.any(phone => phone.is_chosen)
  require every phone in plan.phones { is_clear_on(phone, label, plan.camera, plan.table.width) }
  claim not is_hidden_by(stage.block(home), label, plan.camera.eye(plan.table.width))

  if plan.phones.first_where(phone => phone.is_chosen) is some(chosen) {
    spec projection = plan.camera.projection(plan.table.width, chosen.shape)
    prove lies_beside(home, projection) and not is_partly_off_screen(projection, label)
    prove every point: FinePoint, share: Rational {
      if label.has(point) and share.over > 0 {
        not stage.block(home).has(on_the_way(projection.eye, point, share))
      }
    } by {
      a_line_of_sight_stays_on_screen(projection, point, share)
      none_of_it_is_on_screen(
        home,
        stage.block(home),
        projection,
        on_the_way(projection.eye, point, share),
      )
    }
  }
}

proof fn a_line_of_sight_stays_on_screen(
  projection: Projection,
  point: FinePoint,
  share: Rational,
) {
  claim if is_on_screen(projection.see_fine(point)) and share.over > 0 {
    is_on_screen(projection.see_fine(on_the_way(projection.eye, point, share)))
  }

  spec (far, near) =
    (projection.see_fine(point), projection.see_fine(on_the_way(projection.eye, point, share)))
  prove near.depth == far.depth * share.over
  prove near.rightward == far.rightward * share.over
  prove near.downward == far.downward * share.over
}

proof fn none_of_it_is_on_screen(
  piece: Piece,
  block: Block,
  projection: Projection,
  point: FinePoint,
) {
  require lies_beside(piece, projection), projection.sine >= 0, projection.cosine >= 0
  require block.left == piece.left(),
    block.right == piece.right(),
    block.back == piece.back(),
    block.bottom >= 0
  claim if block.has(point) { not is_on_screen(projection.see_fine(point)) }

  spec seen = projection.see_fine(point)
  spec left = projection.see_fine(FinePoint { x: block.left, y: block.back, z: 0, under: 1 })
  spec right = projection.see_fine(FinePoint { x: block.right, y: block.back, z: 0, under: 1 })
  if block.has(point) {
    prove seen.depth <= left.depth * point.under
    prove left.rightward * point.under <= seen.rightward <= right.rightward * point.under
    prove right.rightward + screen_middle * left.depth < 0
      or left.rightward - screen_middle * left.depth > 0
  }
}
