// The camera, and how it maps the table onto a phone's screen.
import json { Json }
import ./space { FinePoint, Point }

// A tilt is in degrees, and the rest are in millimeters.
pub const min_height = 50
pub const max_height = 1500
pub type Height = Int where min_height <= it <= max_height

pub const min_distance = 100
pub const max_distance = 2500
pub type Distance = Int where min_distance <= it <= max_distance

pub const min_tilt = 0
pub const max_tilt = 70
pub type Tilt = Int where min_tilt <= it <= max_tilt

pub const min_lens = 13
pub const max_lens = 120
pub type Lens = Int where min_lens <= it <= max_lens

// The camera stands in line with the middle of the table. Its height is above the tabletop, its
// distance is from the front edge, its tilt is downward, and its lens is a 35 mm equivalent.
pub data Camera is Json { height: Height, distance: Distance, tilt: Tilt, lens: Lens }

pub const min_side = 1
pub const max_side = 9999
pub type Side = Int where min_side <= it <= max_side

// The proportions of a screen, such as its size in pixels. It's upright or square.
pub data Shape is Json { width: Side, height: Side } where is_phone_shaped(width, height)

pub const max_tallness = 3

pub fn is_phone_shaped(width: Side, height: Side) -> Bool {
  width <= height <= max_tallness * width
}

pub fn Shape.ratio(self) -> F64 { F64(@width) / F64(@height) }

// Places on a screen are in thousandths of its width and height, from its top left corner.
pub const screen_size = 1000
pub const screen_middle = screen_size / 2
pub const screen_percent = screen_size / 100

// The stream is an upright 9:16 picture, whose height matches the long side of 35 mm film.
const film_height = 36.0
const film_width = 20.25

// Sines and cosines are kept in thousandths, so that everything after them is exact.
pub const unit = 1000

// A zoom is how many thousandths of the screen something takes if it's as large as it's far away.
pub data Projection { eye: Point, sine: Int, cosine: Int, zoom_x: Int, zoom_y: Int }
  where zoom_x > 0 and zoom_y > 0

pub fn Camera.eye(self, table_width: Int) -> Point {
  Point { x: table_width / 2, y: -@distance, z: @height }
}

// The angle from the middle of the stream to its top, in radians.
pub fn Camera.half_view(self) -> F64 { (film_height / 2.0 / F64(@lens)).atan() }

// The stream fills the screen, so a narrower phone loses its sides and a wider one its ends.
pub fn Camera.projection(self, table_width: Int, shape: Shape) -> Projection {
  ratio = shape.ratio()
  zoom = F64(screen_size * @lens) / min(film_width, film_height * ratio)
  tilt = F64(@tilt).to_radians()
  Projection {
    eye: @eye(table_width),
    sine: (tilt.sin() * F64(unit)).round().to_int_clamped(0, unit),
    cosine: (tilt.cos() * F64(unit)).round().to_int_clamped(0, unit),
    zoom_x: zoom.round().to_int_clamped(low: 1),
    zoom_y: (zoom * ratio).round().to_int_clamped(low: 1),
  }
}

// A point as the camera has it. It's drawn `rightward / depth` to the right of the screen's middle
// and `downward / depth` below it, and it's behind the camera if its depth isn't more than 0.
pub data Seen { rightward: Int, downward: Int, depth: Int }
pub spec data FineSeen { rightward: Int, downward: Int, depth: Int }

pub fn Projection.see(self, point: Point) -> Seen {
  spec exact = @see_fine(FinePoint { x: point.x, y: point.y, z: point.z, under: 1 })
  claim result.rightward == exact.rightward and result.downward == exact.downward
  claim result.depth == exact.depth

  (x, y, z) = (point.x - @eye.x, point.y - @eye.y, point.z - @eye.z)
  Seen {
    rightward: @zoom_x * unit * x,
    downward: -@zoom_y * (y * @sine + z * @cosine),
    depth: y * @cosine - z * @sine,
  }
}

pub spec fn Projection.see_fine(self, point: FinePoint) -> FineSeen {
  x = point.x - @eye.x * point.under
  y = point.y - @eye.y * point.under
  z = point.z - @eye.z * point.under
  FineSeen {
    rightward: @zoom_x * unit * x,
    downward: -@zoom_y * (y * @sine + z * @cosine),
    depth: y * @cosine - z * @sine,
  }
}
