// A slow, plain model of a safe spot, from "Room to spare" in README.md. It tries each slip in
// turn.
import ./hiding { hides }
import ./plan { Plan }
import ./screen { covers, is_in_frame }
import ./space { Face }
import ./stage { Piece, Stage }
import ./verdict { judge }

// `others` is the table without the product.
pub fn survives_every_slip(plan: Plan, others: Stage, piece: Piece, room: Int) -> Bool {
  var stage = others
  if not stage.add(-1, piece) or judge(stage, -1, plan.camera, plan.phones) is not :clear {
    return false
  }

  label = stage.label(piece) else panic("it passes, so it has a label")
  for dx in -room..=room {
    for dy in -room..=room {
      face = Face { ..label, left: label.left + dx, right: label.right + dx, y: label.y + dy }
      if not can_be_read(face, plan, others) { return false }
    }
  }

  true
}

fn can_be_read(face: Face, plan: Plan, others: Stage) -> Bool {
  for phone in plan.phones {
    if not phone.is_chosen { continue }
    projection = plan.camera.projection(plan.table.width, phone.shape)
    if not is_in_frame(projection, face) { return false }
    if phone.overlays.any(overlay => covers(overlay.area, projection, face)) { return false }
  }

  eye = plan.camera.eye(plan.table.width)
  not others.pieces.any((_, other) => hides(others.block(other), eye, face))
}
