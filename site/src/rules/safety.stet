// A spot is safe if the product would still pass after the crew has set it down a little off.
import ./camera { Camera, Projection }
import ./hiding { hides }
import ./items { Id }
import ./phones { Phone }
import ./screen { covers, is_in_frame }
import ./space { Block, Face, Point }
import ./stage { Piece, Stage }

pub type Room = Int where 0 <= it <= 30, "must be 0 to 3 cm"

// Whether the featured product is on a safe spot.
pub fn is_safe(stage: Stage, featured: Id?, camera: Camera, phones: [Phone], room: Room) -> Bool {
  id = featured else return false
  piece = stage.pieces.get(id) else return false
  Outlook(stage.without(id), camera, phones).suits(piece, room)
}

data Screen { phone: Phone, projection: Projection }

// All that could cover a product's label, worked out once so that many spots can be tried.
pub type Outlook {
  pub readonly others: Stage,
  eye: Point,
  blocks: List<Block>,
  screens: List<Screen>,
}

// `others` is the table without the product.
pub fn Outlook.new(others: Stage, camera: Camera, phones: [Phone]) -> Outlook {
  width = others.table.width
  Outlook {
    others,
    eye: camera.eye(width),
    blocks: others.pieces.map((_, piece) => others.block(piece)),
    screens: phones
      .filter(phone => phone.is_chosen)
      .map(phone => Screen { phone, projection: camera.projection(width, phone.shape) }),
  }
}

// Whether the product's spot is safe. With no room, that's just whether it fits and passes.
pub fn Outlook.suits(self, piece: Piece, room: Room) -> Bool {
  if @screens.is_empty() or not @others.has_room_for(piece) { return false }
  label = @others.label(piece) else return false

  // The longest slips are the likeliest to fail, so trying them first ends most searches early.
  @shows(swept(label, room, -room))
    and @shows(swept(label, room, room))
    and every back in 1 - room..room { @shows(swept(label, room, back)) }
}

// All that a label passes over as it slips sideways, once it has slipped `back`.
fn swept(label: Face, room: Room, back: Int) -> Face {
  Face { ..label, left: label.left - room, right: label.right + room, y: label.y + back }
}

fn Outlook.shows(self, face: Face) -> Bool {
  @screens.all(it => is_in_frame(it.projection, face))
    and @screens.all(
      it => it.phone.overlays.all(over => not covers(over.area, it.projection, face))
    )
    and @blocks.all(block => not hides(block, @eye, face))
}
