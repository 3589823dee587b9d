// A featured product passes only if its label is uncovered in every chosen phone shape.
import ./camera { Camera, Projection }
import ./hiding { hides, is_in_the_way }
import ./items { Id }
import ./phones { Phone }
import ./screen { covers, is_in_frame, is_on_screen }
import ./space { Block, Face, FinePoint, Point }
import ./stage { Stage }

// What's wrong with a label on one phone. Phones and overlays go by their positions.
pub data Trouble { phone: Int, is_cropped: Bool, overlays: List<Int> }

// All the phones show the same stream, so an item that hides the label does so on every one.
pub type Verdict =
  | clear
  | nothing_featured
  | off_table
  | no_phones
  | covered(hidden_by: List<Id>, troubles: List<Trouble>)

pub fn judge(stage: Stage, featured: Id?, camera: Camera, phones: [Phone]) -> Verdict {
  // A product never passes while some viewer can't see some speck of its label.
  claim if result is :clear {
    phones.any(phone => phone.is_chosen)
      and featured is some(id)
      and label_of(stage, id) is some(label)
      and is_in_sight(label, stage, camera.eye(stage.table.width))
      and every phone in phones { is_clear_on(phone, label, camera, stage.table.width) }
  }

  label = label_of(stage, featured else return :nothing_featured) else return :off_table
  if not phones.any(phone => phone.is_chosen) { return :no_phones }
  hidden_by = hiders(label, stage, camera.eye(stage.table.width))
  troubles = troubles_on(phones, label, camera, stage.table.width)
  if hidden_by.is_empty() and troubles.is_empty() { :clear } else { :covered(hidden_by, troubles) }
}

// What the verdict would be if this chosen phone were the only one.
pub fn Verdict.on_phone(self, phone: Int) -> Verdict {
  :covered(hidden_by, troubles) = self else return self
  own = troubles.filter(trouble => trouble.phone == phone)
  if hidden_by.is_empty() and own.is_empty() { :clear } else { :covered(hidden_by, own) }
}

// If there's room for only one picture, it should be of a phone that has the trouble.
pub fn Verdict.phone_to_show(self, phones: [Phone]) -> Int? {
  if self is :covered(_, troubles) and troubles.first() is some(trouble) { return trouble.phone }
  phones.find_where(phone => phone.is_chosen)
}

pub fn Verdict.blames(self, phone: Int, overlay: Int) -> Bool {
  self is :covered(_, troubles)
    and troubles.any(it => it.phone == phone and it.overlays.has(overlay))
}

// Nothing on the table is between the eye and any point of the label.
spec fn is_in_sight(label: Face, stage: Stage, eye: Point) -> Bool {
  every _, piece in stage.pieces { not is_hidden_by(stage.block(piece), label, eye) }
}

spec fn is_hidden_by(block: Block, label: Face, eye: Point) -> Bool {
  any point: FinePoint { label.has(point) and is_in_the_way(block, eye, point) }
}

// If the phone is chosen, every point of the label is on its screen and outside its overlays.
spec fn is_clear_on(phone: Phone, label: Face, camera: Camera, table_width: Int) -> Bool {
  not phone.is_chosen or shows_all_of(label, phone, camera.projection(table_width, phone.shape))
}

spec fn shows_all_of(label: Face, phone: Phone, projection: Projection) -> Bool {
  every point: FinePoint {
    seen = projection.see_fine(point)
    if label.has(point) {
      is_on_screen(seen) and every overlay in phone.overlays { not overlay.area.shows(seen) }
    }
  }
}

fn label_of(stage: Stage, id: Id) -> Face? { stage.label(try stage.pieces.get(id)) }

fn hiders(label: Face, stage: Stage, eye: Point) -> List<Id> {
  claim result.is_empty() == is_in_sight(label, stage, eye)

  var found = List<Id>()
  for id, piece in stage.pieces {
    invariant found.is_empty() == every other, done in stage.pieces {
      _rest.has(other) or not is_hidden_by(stage.block(done), label, eye)
    }

    if hides(stage.block(piece), eye, label) { found.push(id) }
  }

  found
}

fn troubles_on(phones: [Phone], label: Face, camera: Camera, table_width: Int) -> List<Trouble> {
  claim if result.is_empty() {
    every phone in phones { is_clear_on(phone, label, camera, table_width) }
  }

  var found = List<Trouble>()
  for index, phone in phones {
    invariant if found.is_empty() {
      every done in phones[..index] { is_clear_on(done, label, camera, table_width) }
    }

    if not phone.is_chosen { continue }
    projection = camera.projection(table_width, phone.shape)
    if trouble_on(index, phone, label, projection) is some(trouble) { found.push(trouble) }
  }

  found
}

fn trouble_on(index: Int, phone: Phone, label: Face, projection: Projection) -> Trouble? {
  claim if result is none { shows_all_of(label, phone, projection) }

  var overlays = List<Int>()
  for at, overlay in phone.overlays {
    invariant if overlays.is_empty() {
      every done in phone.overlays[..at] {
        every point: FinePoint {
          if label.has(point) { not done.area.shows(projection.see_fine(point)) }
        }
      }
    }

    if covers(overlay.area, projection, label) { overlays.push(at) }
  }

  is_cropped = not is_in_frame(projection, label)
  if is_cropped or not overlays.is_empty() {
    Trouble { phone: index, is_cropped, overlays }
  } else {
    none
  }
}
