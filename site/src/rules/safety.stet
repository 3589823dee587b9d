// A spot is safe if the product would still pass after the crew has set it down a little off.
import ./camera { Camera, Projection }
import ./hiding { hides }
import ./items { Id }
import ./phones { Phone }
import ./screen { covers, is_in_frame }
import ./space { Block, Face, FinePoint }
import ./stage { Piece, Stage }
import ./verdict { is_clear_on, is_hidden_by, is_in_sight, label_of, passes }

// The room to spare, in millimeters.
pub const min_room = 0
pub const max_room = 30
pub type Room = Int where min_room <= it <= max_room

// Whether the featured product is on a safe spot.
pub fn is_safe(stage: Stage, featured: Id?, camera: Camera, phones: [Phone], room: Room) -> Bool {
  claim result == stands_safely(stage, featured, camera, phones, room)

  id = featured else return false
  piece = stage.pieces.get(id) else return false
  others = stage.without(id)
  proof safe_among_the_rest(stage, id, others, camera, phones, room)
  Outlook(others, camera, phones).suits(piece, room)
}

data Screen { phone: Phone, projection: Projection }

// All that could cover a product's label, worked out once so that many spots can be tried.
pub type Outlook {
  pub readonly others: Stage,
  pub readonly camera: Camera,
  pub readonly phones: List<Phone>,
  blocks: List<Block>,
  screens: List<Screen>,
}
  claim every _, piece in @others.pieces { @blocks.has(@others.block(piece)) }
  claim every block in @blocks {
    any _, piece in @others.pieces { @others.block(piece) == block }
  }
  claim every phone in @phones {
    if phone.is_chosen {
      any it in @screens { it.phone == phone }
    }
  }
  claim every it in @screens {
    @phones.has(it.phone)
      and it.phone.is_chosen
      and it.projection == @camera.projection(@others.table.width, it.phone.shape)
  }

// `others` is the table without the product.
pub fn Outlook.new(others: Stage, camera: Camera, phones: [Phone]) -> Outlook {
  claim identical(result.others, others) and result.camera == camera and result.phones == phones

  width = others.table.width
  Outlook {
    others,
    camera,
    phones,
    blocks: others.pieces.map((_, piece) => others.block(piece)),
    screens: phones
      .filter(phone => phone.is_chosen)
      .map(phone => Screen { phone, projection: camera.projection(width, phone.shape) }),
  }
}

// Whether the product's spot is safe. With no room, that's just whether it fits and passes.
pub fn Outlook.suits(self, piece: Piece, room: Room) -> Bool {
  claim result == is_safe_among(@others, piece, @camera, @phones, room)

  if @screens.is_empty() or not @others.has_room_for(piece) { return false }
  label = @others.label(piece) else return false
  (nearest, farthest) = (label.y - room, label.y + room)
  prove stays_readable(label, @others, @camera, @phones, room) == every y in nearest..=farthest {
    is_readable_at(y, label, @others, @camera, @phones, room)
  } by {
    prove every slipped: Face {
      if is_slip_of(slipped, label, room)
          and is_readable_at(slipped.y, label, @others, @camera, @phones, room) {
        is_readable(slipped, @others, @camera, @phones)
      }
    }
  }

  // The longest slips are the likeliest to fail, so trying them first ends most searches early.
  @allows_slips_to(nearest, label, room)
    and @allows_slips_to(farthest, label, room)
    and every y in nearest + 1..farthest { @allows_slips_to(y, label, room) }
}

// Tries every slip that ends `y` from the front at once, as one wider label.
fn Outlook.allows_slips_to(self, y: Int, label: Face, room: Room) -> Bool {
  proved require could_be_a_label(label) and label.y - room <= y <= label.y + room
  claim result == is_readable_at(y, label, @others, @camera, @phones, room)

  proof sweeping_tries_every_slip(y, label, @others, @camera, @phones, room)
  @shows(swept(label, room, y))
}

fn swept(label: Face, room: Room, y: Int) -> Face {
  Face { ..label, left: label.left - room, right: label.right + room, y }
}

fn Outlook.shows(self, face: Face) -> Bool {
  claim result == is_readable(face, @others, @camera, @phones)

  eye = @camera.eye(@others.table.width)
  @screens.all(it => is_in_frame(it.projection, face))
    and @screens.all(
      it => it.phone.overlays.all(over => not covers(over.area, it.projection, face))
    )
    and @blocks.all(block => not hides(block, eye, face))
}

// The rest of this file is for the claims.

// The featured product passes, and would after any slip. Its own box slips with its label.
pub spec fn stands_safely(
  stage: Stage,
  featured: Id?,
  camera: Camera,
  phones: [Phone],
  room: Room,
) -> Bool {
  opaque

  passes(stage, featured, camera, phones)
    and featured is some(id)
    and label_of(stage, id) is some(label)
    and every slipped: Face {
      if is_slip_of(slipped, label, room) {
        (every phone in phones { is_clear_on(phone, slipped, camera, stage.table.width) })
          and every other, piece in stage.pieces {
            other == id
              or not is_hidden_by(stage.block(piece), slipped, camera.eye(stage.table.width))
          }
      }
    }
}

// The same, for a product that has yet to be put on the table.
pub spec fn is_safe_among(
  others: Stage,
  piece: Piece,
  camera: Camera,
  phones: [Phone],
  room: Room,
) -> Bool {
  opaque

  phones.any(phone => phone.is_chosen)
    and others.has_room_for(piece)
    and others.label(piece) is some(label)
    and stays_readable(label, others, camera, phones, room)
}

spec fn stays_readable(
  label: Face,
  others: Stage,
  camera: Camera,
  phones: [Phone],
  room: Room,
) -> Bool {
  every slipped: Face {
    if is_slip_of(slipped, label, room) { is_readable(slipped, others, camera, phones) }
  }
}

pub spec fn is_slip_of(slipped: Face, label: Face, room: Room) -> Bool {
  slipped.bottom == label.bottom
    and slipped.top == label.top
    and slipped.right - slipped.left == label.right - label.left
    and -room <= slipped.left - label.left <= room
    and -room <= slipped.y - label.y <= room
}

spec fn is_readable(face: Face, stage: Stage, camera: Camera, phones: [Phone]) -> Bool {
  opaque

  is_in_sight(face, stage, camera.eye(stage.table.width))
    and every phone in phones { is_clear_on(phone, face, camera, stage.table.width) }
}

pub proof fn safe_among_the_rest(
  stage: Stage,
  id: Id,
  others: Stage,
  camera: Camera,
  phones: [Phone],
  room: Room,
) {
  require stage.pieces.has(id), not others.pieces.has(id), others.table == stage.table
  require every other: Id {
    other == id or others.pieces.get(other) == stage.pieces.get(other)
  }

  claim stands_safely(stage, id, camera, phones, room)
    == is_safe_among(others, stage.pieces[id], camera, phones, room)

  if label_of(stage, id) is some(label) {
    prove every piece: Piece { others.elevation(piece) == stage.elevation(piece) }
    prove every piece: Piece { others.block(piece) == stage.block(piece) }
    prove others.label(stage.pieces[id]) == label and is_slip_of(label, label, room)
    prove not is_hidden_by(stage.block(stage.pieces[id]), label, camera.eye(stage.table.width))
  }
}

spec fn could_be_a_label(label: Face) -> Bool {
  label.right - label.left >= 10
    and label.left.abs() <= 20_000
    and label.right.abs() <= 20_000
    and label.y.abs() <= 20_000
}

spec fn is_readable_at(
  y: Int,
  label: Face,
  others: Stage,
  camera: Camera,
  phones: [Phone],
  room: Room,
) -> Bool {
  opaque

  every slipped: Face {
    if is_slip_of(slipped, label, room) and slipped.y == y {
      is_readable(slipped, others, camera, phones)
    }
  }
}

proof fn sweeping_tries_every_slip(
  y: Int,
  label: Face,
  stage: Stage,
  camera: Camera,
  phones: [Phone],
  room: Room,
) {
  require could_be_a_label(label), label.y - room <= y <= label.y + room
  claim is_readable_at(y, label, stage, camera, phones, room)
    == is_readable(swept(label, room, y), stage, camera, phones)

  if is_readable_at(y, label, stage, camera, phones, room) {
    prove every point: FinePoint {
      if swept(label, room, y).has(point) { is_seen(point, stage, camera, phones) }
    } by {
      if swept(label, room, y).has(point) {
        prove is_readable(slip_over(point, label, room, y), stage, camera, phones)
      }
    }
  } else {
    prove every slipped: Face, point: FinePoint {
      if is_slip_of(slipped, label, room) and slipped.y == y and slipped.has(point) {
        swept(label, room, y).has(point)
      }
    }
  }
}

// The label's left edge goes to the last whole millimeter before the point, if it can slip so far.
spec fn slip_over(point: FinePoint, label: Face, room: Room, y: Int) -> Face {
  require could_be_a_label(label),
    label.y - room <= y <= label.y + room,
    swept(label, room, y).has(point)
  claim is_slip_of(result, label, room) and result.y == y and result.has(point)

  left = min((point.x - 1).floor_div(point.under), label.left + room)
  Face { ..label, left, right: left + label.right - label.left, y }
}

spec fn is_seen(point: FinePoint, stage: Stage, camera: Camera, phones: [Phone]) -> Bool {
  any face: Face { face.has(point) and is_readable(face, stage, camera, phones) }
}
