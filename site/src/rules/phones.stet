// Phone shapes, and what a shopping app draws over the stream on each.
import json { Json }
import ./camera { Shape, screen_size }
import ./screen { Area }

pub table OverlayKind | label: Str {
  comments            | "Comments"
  price_card          | "Price card"
  coupon              | "Coupon"
  host_bar            | "Host bar"
  buttons             | "Buttons"
}

pub OverlayKind is Json

pub data Overlay is Json { kind: OverlayKind, area: Area }

// Only the chosen phones are checked.
pub data Phone is Json { name: Text, shape: Shape, is_chosen: Bool, overlays: List<Overlay> }

// A new phone starts with the overlays of a typical shopping app, for the producer to adjust.
pub fn Phone.new(name: Str, shape: Shape) -> Phone {
  Phone { name, shape, is_chosen: true, overlays: typical_overlays(shape) }
}

// An app lays itself out in points, and keeps to the corners, so the same overlay takes a larger
// share of a smaller screen.
fn typical_overlays(shape: Shape) -> List<Overlay> {
  height = max(667, 390 * shape.height / shape.width)
  width = height * shape.width / shape.height
  in_points: List<(OverlayKind, Int, Int, Int, Int)> = [
    (:host_bar, 10, 24, 200, 68),
    (:coupon, 10, 84, 86, 140),
    (:comments, 10, height - 260, 240, height - 70),
    (:price_card, width - 125, height - 225, width - 10, height - 70),
    (:buttons, 10, height - 58, width - 10, height - 16),
  ]
  in_points.map(((kind, left, top, right, bottom)) => Overlay {
    kind,
    area: Area {
      left: left * screen_size / width,
      top: top * screen_size / height,
      right: right * screen_size / width,
      bottom: bottom * screen_size / height,
    },
  })
}

test "every shape of phone can be given overlays" (shape: Shape) {
  expect Phone("Any", shape).overlays.size == 5
}
