// The second half of arranging a show, which finds each waiting product a home out of the picture.
import ./camera { Projection, screen_middle }
import ./items { Id, Item }
import ./placing { whole_centimeters }
import ./plan { Plan }
import ./space { Point }
import ./stage { Piece, Stage }

// The least gap between a home and anything else.
const elbow_room = 20

// `stages` has each turn's table without its waiting products. The largest choose first, and pack
// in from the table's sides, where the most is out of the picture.
pub fn find_homes(plan: Plan, stages: [Stage]) -> Map<Id, Piece> {
  width = plan.table.width
  spots = whole_centimeters(plan.table).sorted_by(spot => (min(spot.x, width - spot.x), spot.y))
  projections = plan.phones
    .filter(phone => phone.is_chosen)
    .map(phone => plan.camera.projection(width, phone.shape))
  standing = Set.of(stages.flat_map(stage => stage.pieces.map((id, piece) => (id, piece)))).keys()

  // A product that's featured in every turn never waits, so it takes no home from the rest.
  waiting = plan.items
    .filter((id, item) => not item.is_fixed() and stages.any(stage => not stage.pieces.has(id)))
    .keys()

  var homes = Map<Id, Piece>()
  for id in waiting.sorted_by(id => -footprint(plan.items[id])) {
    item = plan.items[id]
    free = spots.first_where(spot => {
      home = Piece { item, spot }
      plan.table.holds(home)
        and projections.all(projection => is_beside_picture(home, projection))
        and homes.all((_, piece) => are_well_apart(home, piece))
        and standing.all(((other, piece)) => other == id or are_well_apart(home, piece))
    })

    if free is some(spot) { homes[id] = Piece { item, spot } }
  }

  homes
}

fn footprint(item: Item) -> Int { item.size.width * item.size.depth }

fn are_well_apart(a: Piece, b: Piece) -> Bool {
  a.right() + elbow_room <= b.left()
    or b.right() + elbow_room <= a.left()
    or a.back() + elbow_room <= b.front()
    or b.back() + elbow_room <= a.front()
}

// Whether a piece on the table is wholly to the left or right of the picture. The camera is level
// or looks down, so the picture is widest at the bottom of the piece's back.
fn is_beside_picture(piece: Piece, projection: Projection) -> Bool {
  left = projection.see(Point { x: piece.left(), y: piece.back(), z: 0 })
  right = projection.see(Point { x: piece.right(), y: piece.back(), z: 0 })
  right.rightward < -screen_middle * right.depth or left.rightward > screen_middle * left.depth
}
