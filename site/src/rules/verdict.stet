// A featured product passes only if its label is uncovered in every chosen phone shape.
import ./camera { Camera, Projection }
import ./hiding { hides, is_in_the_way }
import ./items { Id }
import ./phones { Phone }
import ./screen { covers, is_in_frame, is_partly_off_screen, is_partly_under }
import ./space { Block, Face, FinePoint, Point }
import ./stage { Stage }

// What's wrong with a label on one phone. Phones and overlays go by their positions.
pub data Trouble { phone: Int, is_cropped: Bool, overlays: List<Int> }

// All the phones show the same stream, so an item that hides the label does so on every one.
pub type Verdict =
  | clear
  | nothing_featured
  | off_table
  | no_phones
  | covered(hidden_by: List<Id>, troubles: List<Trouble>)

pub fn judge(stage: Stage, featured: Id?, camera: Camera, phones: [Phone]) -> Verdict {
  // A product never passes while some viewer can't see some speck of its label, and never fails
  // while they all can.
  claim (result is :clear) == passes(stage, featured, camera, phones)
  claim result.is_right_about(stage, featured, camera, phones)

  label = label_of(stage, featured else return :nothing_featured) else return :off_table
  if not phones.any(phone => phone.is_chosen) { return :no_phones }
  hidden_by = hiders(label, stage, camera.eye(stage.table.width))
  troubles = troubles_on(phones, label, camera, stage.table.width)
  if hidden_by.is_empty() and troubles.is_empty() { :clear } else { :covered(hidden_by, troubles) }
}

// What the verdict would be if this chosen phone were the only one.
pub fn Verdict.on_phone(self, phone: Int) -> Verdict {
  claim (result is :clear)
    == (self is :clear
      or (self is :covered(hidden_by, troubles)
        and hidden_by.is_empty()
        and every trouble in troubles { trouble.phone != phone }))

  :covered(hidden_by, troubles) = self else return self
  own = troubles.filter(trouble => trouble.phone == phone)
  if hidden_by.is_empty() and own.is_empty() { :clear } else { :covered(hidden_by, own) }
}

// If there's room for only one picture, it should be of a phone that has the trouble.
pub fn Verdict.phone_to_show(self, phones: [Phone]) -> Int? {
  if self is :covered(_, troubles) and troubles.first() is some(trouble) { return trouble.phone }
  phones.find_where(phone => phone.is_chosen)
}

pub fn Verdict.blames(self, phone: Int, overlay: Int) -> Bool {
  self is :covered(_, troubles)
    and troubles.any(it => it.phone == phone and it.overlays.has(overlay))
}

pub fn label_of(stage: Stage, id: Id) -> Face? {
  claim if stage.pieces.get(id) is some(piece) {
    result == stage.label(piece)
  } else {
    result is none
  }

  stage.label(try stage.pieces.get(id))
}

fn hiders(label: Face, stage: Stage, eye: Point) -> List<Id> {
  claim are_the_hiders(result, label, stage, eye)

  var found = List<Id>()
  for id, piece in stage.pieces {
    invariant every other in found { stage.pieces.has(other) }
    invariant every other, done in stage.pieces {
      found.has(other) == (not _rest.has(other) and is_hidden_by(stage.block(done), label, eye))
    }

    if hides(stage.block(piece), eye, label) { found.push(id) }
  }

  found
}

fn troubles_on(phones: [Phone], label: Face, camera: Camera, table_width: Int) -> List<Trouble> {
  claim are_the_troubles(result, phones, label, camera, table_width)

  var found = List<Trouble>()
  for index, phone in phones {
    if not phone.is_chosen { continue }
    projection = camera.projection(table_width, phone.shape)
    if trouble_on(index, phone, label, projection) is some(trouble) { found.push(trouble) }
  }

  found
}

fn trouble_on(index: Int, phone: Phone, label: Face, projection: Projection) -> Trouble? {
  claim (result is none) == shows_all_of(label, phone, projection)
  claim if result is some(trouble) {
    trouble.phone == index and trouble.describes(phone, label, projection)
  }

  var overlays = List<Int>()
  for at, overlay in phone.overlays {
    invariant every done in overlays { 0 <= done < at }
    invariant every done in 0..at {
      overlays.has(done) == is_partly_under(phone.overlays[done].area, projection, label)
    }

    if covers(overlay.area, projection, label) { overlays.push(at) }
  }

  prove if overlays.first() is some(at) {
    is_partly_under(phone.overlays[at].area, projection, label)
  }

  is_cropped = not is_in_frame(projection, label)
  if is_cropped or not overlays.is_empty() {
    Trouble { phone: index, is_cropped, overlays }
  } else {
    none
  }
}

// The rest of this file says what a verdict means.

pub spec fn passes(stage: Stage, featured: Id?, camera: Camera, phones: [Phone]) -> Bool {
  phones.any(phone => phone.is_chosen)
    and featured is some(id)
    and label_of(stage, id) is some(label)
    and is_in_sight(label, stage, camera.eye(stage.table.width))
    and every phone in phones { is_clear_on(phone, label, camera, stage.table.width) }
}

// Nothing on the table is between the eye and any point of the label.
pub spec fn is_in_sight(label: Face, stage: Stage, eye: Point) -> Bool {
  every _, piece in stage.pieces { not is_hidden_by(stage.block(piece), label, eye) }
}

pub spec fn is_hidden_by(block: Block, label: Face, eye: Point) -> Bool {
  any point: FinePoint { label.has(point) and is_in_the_way(block, eye, point) }
}

// If the phone is chosen, every point of the label is on its screen and outside its overlays.
pub spec fn is_clear_on(phone: Phone, label: Face, camera: Camera, table_width: Int) -> Bool {
  not phone.is_chosen or shows_all_of(label, phone, camera.projection(table_width, phone.shape))
}

spec fn shows_all_of(label: Face, phone: Phone, projection: Projection) -> Bool {
  not is_partly_off_screen(projection, label)
    and every overlay in phone.overlays { not is_partly_under(overlay.area, projection, label) }
}

// The verdict gives the true reason, and names all the culprits and no others.
pub spec fn Verdict.is_right_about(
  self,
  stage: Stage,
  featured: Id?,
  camera: Camera,
  phones: [Phone],
) -> Bool {
  id = featured else return self is :nothing_featured
  label = label_of(stage, id) else return self is :off_table
  if not phones.any(phone => phone.is_chosen) { return self is :no_phones }
  if passes(stage, featured, camera, phones) { return self is :clear }
  self is :covered(hidden_by, troubles)
    and are_the_hiders(hidden_by, label, stage, camera.eye(stage.table.width))
    and are_the_troubles(troubles, phones, label, camera, stage.table.width)
}

spec fn are_the_hiders(ids: [Id], label: Face, stage: Stage, eye: Point) -> Bool {
  (every id in ids { stage.pieces.has(id) }) and every id, piece in stage.pieces {
    ids.has(id) == is_hidden_by(stage.block(piece), label, eye)
  }
}

spec fn are_the_troubles(
  troubles: [Trouble],
  phones: [Phone],
  label: Face,
  camera: Camera,
  table_width: Int,
) -> Bool {
  (every trouble in troubles { trouble.is_real(phones, label, camera, table_width) })
    and every index, phone in phones {
      is_clear_on(phone, label, camera, table_width)
        or any trouble in troubles { trouble.phone == index }
    }
}

spec fn Trouble.is_real(
  self,
  phones: [Phone],
  label: Face,
  camera: Camera,
  table_width: Int,
) -> Bool {
  phones.get(@phone) is some(phone)
    and not is_clear_on(phone, label, camera, table_width)
    and @describes(phone, label, camera.projection(table_width, phone.shape))
}

spec fn Trouble.describes(self, phone: Phone, label: Face, projection: Projection) -> Bool {
  @is_cropped == is_partly_off_screen(projection, label)
    and (every at in @overlays { 0 <= at < phone.overlays.size })
    and every at, overlay in phone.overlays {
      @overlays.has(at) == is_partly_under(overlay.area, projection, label)
    }
}

// A chosen phone's own badge is what it would get if it were the only phone.
pub proof fn each_phone_is_judged_alone(
  verdict: Verdict,
  stage: Stage,
  featured: Id?,
  camera: Camera,
  phones: [Phone],
  index: Int,
) {
  require verdict.is_right_about(stage, featured, camera, phones)
  require 0 <= index < phones.size, phones[index].is_chosen
  claim (verdict.on_phone(index) is :clear) == passes(stage, featured, camera, [phones[index]])
}

// An overlay is pointed out exactly when it's over the label, on a chosen phone.
pub proof fn only_culprits_are_blamed(
  verdict: Verdict,
  stage: Stage,
  id: Id,
  camera: Camera,
  phones: [Phone],
  index: Int,
) {
  require verdict.is_right_about(stage, id, camera, phones), 0 <= index < phones.size

  spec phone = phones[index]
  claim every at, overlay in phone.overlays {
    verdict.blames(index, at)
      == (phone.is_chosen
        and label_of(stage, id) is some(label)
        and is_partly_under(overlay.area, camera.projection(stage.table.width, phone.shape), label))
  }
}
