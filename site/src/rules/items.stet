// The things that go on the table. Each is measured as a box, in millimeters.
import json { Json }

pub type Id = Int

pub const min_length = 10
pub const max_length = 600
pub type Length = Int where min_length <= it <= max_length
pub type Lift = Int where 0 <= it <= max_length - min_length

pub data Dimensions is Json { width: Length, depth: Length, height: Length }

// A label is centered on the front of its product, and starts `lift` above the product's base.
pub data Label is Json { width: Length, height: Length, lift: Lift }

pub type Kind = product(Label) | riser
pub Kind is Json

pub type Color = jade | crimson | amber | indigo | rose | teal | plum | slate | wood
pub Color is Json

// While a box is too small for the label that it came with or was last given, `full_label` keeps
// that one, and `kind` has as much of it as fits.
pub data Item is Json {
  name: Text,
  size: Dimensions,
  color: Color,
  kind: Kind,
  is_pinned: Bool = false,
  full_label: Label? = none,
}
  where has_room(size, kind) and is_shrunk_from(full_label, size, kind),
    "has a label that doesn't fit its front"

fn has_room(size: Dimensions, kind: Kind) -> Bool {
  :product(label) = kind else return true
  label.width <= size.width and label.lift + label.height <= size.height
}

fn is_shrunk_from(full_label: Label?, size: Dimensions, kind: Kind) -> Bool {
  full = full_label else return true
  kind is :product(label) and label != full and label == full.fitted_to(size)
}

pub fn Item.is_riser(self) -> Bool { @kind is :riser }

// Arranging the show leaves risers and pinned products where they are.
pub fn Item.is_fixed(self) -> Bool { @is_riser() or @is_pinned }

pub fn Item.label(self) -> Label? {
  if @kind is :product(label) { label } else { none }
}

// The label shrinks or slides down if it has to, and comes back when there's room.
pub fn Item.resized(self, size: Dimensions) -> Item {
  claim result.size == size and result.is_riser() == @is_riser()

  shown = @label() else return Item { ..self, size }
  full = @full_label else shown
  label = full.fitted_to(size)
  Item { ..self, size, kind: :product(label), full_label: if label == full { none } else { full } }
}

// Gives a product the nearest label to this one that fits on it. It won't grow beyond that.
pub fn Item.relabeled(self, label: Label) -> Item {
  if @is_riser() { return self }
  Item { ..self, kind: :product(label.fitted_to(@size)), full_label: none }
}

fn Label.fitted_to(self, size: Dimensions) -> Label {
  claim has_room(size, :product(result))
  claim if has_room(size, :product(self)) { result == self }

  height = min(@height, size.height)
  Label { width: min(@width, size.width), height, lift: min(@lift, size.height - height) }
}

// The rest of this file is for the claims.

// So however many sizes were entered on the way, only the last one counts.
pub proof fn a_wrong_size_leaves_no_trace(item: Item, wrong: Dimensions, right: Dimensions) {
  claim item.resized(wrong).resized(right) == item.resized(right)
  claim item.resized(wrong).resized(item.size) == item
}

// A label is the one that was last entered, as it was then shown, and gives way only as far as its
// box needs.
pub proof fn a_label_is_as_entered(item: Item, typed: Label, size: Dimensions) {
  require not item.is_riser()
  claim if has_room(item.size, :product(typed)) { item.relabeled(typed).label() == typed }
  claim item.relabeled(typed).label() is some(entered)
    and item.relabeled(typed).resized(size).label() is some(shown)
    and (shown.width == entered.width or shown.width == size.width < entered.width)
    and (shown.height == entered.height or shown.height == size.height < entered.height)
    and (shown.lift == entered.lift or shown.lift == size.height - shown.height < entered.lift)
}
