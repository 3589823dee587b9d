// Phone shapes, and what a shopping app draws over the stream on each.
import json { Json }
import ./camera { Shape }
import ./screen { Area }

pub table OverlayKind | label: Str {
  comments            | "Comments"
  price_card          | "Price card"
  coupon              | "Coupon"
  host_bar            | "Host bar"
  buttons             | "Buttons"
}

pub OverlayKind is Json

pub data Overlay is Json { kind: OverlayKind, area: Area }

// Only the chosen phones are checked.
pub data Phone is Json { name: Text, shape: Shape, is_chosen: Bool, overlays: List<Overlay> }
