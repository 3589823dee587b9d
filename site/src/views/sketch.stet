// The layer over a phone on which its overlays are drawn, moved and resized.
import ../rules/camera { screen_size }
import ../rules/phones { Overlay, OverlayKind }
import ../rules/screen { Area }
import ../rules/sketching { Corner }
import ../studio
import ./fields { finish_typing }
import ./interruptions { Interruptions }

type Gesture =
  | draw(from: Corner)
  | resize(overlay: Int, anchor: Corner)
  | shift(overlay: Int, area: Area, from: Corner)

// `picked` is the position of one of the phone's overlays, and `kind` is what a new one will be.
pub view Sketch(phone: Int, kind: OverlayKind, edit picked: Int?) {
  var grip: (Int, Gesture)? = none
  live areas = studio.plan.phones.get(phone)?.overlays.map(it => it.area) else []
  live picked_area = if @picked is some(index) { @areas.get(index) } else { none }

  fn begin(event: PointerEvent) {
    if event.button != 0 or @grip is not none { return }
    await finish_typing(event)
    @grip = (event.id, gesture_at(event))
    studio.preview(_ => {})
  }

  fn gesture_at(event: PointerEvent) -> Gesture {
    if @picked is some(index)
        and @picked_area is some(area)
        and anchor_for(area, event) is some(anchor) {
      return :resize(index, anchor)
    }

    @picked = sketching.area_at(@areas, place_of(event))
    index = @picked else return :draw(place_of(event))
    :shift(index, @areas[index], place_of(event))
  }

  fn follow(event: PointerEvent) {
    (pointer, gesture) = @grip else return
    if pointer != event.id or not studio.is_previewing { return }
    at = place_of(event)
    match gesture {
      :shift(index, area, from) =>
        preview(index, sketching.shifted(area, at.x - from.x, at.y - from.y))
      :resize(index, anchor) => preview(index, sketching.between(anchor, at) else return)
      :draw(from) => {
        area = sketching.between(from, at) else return
        studio.preview(plan => plan.phones[phone].overlays.push(Overlay { kind, area }))
        @picked = @areas.size - 1
      }
    }
  }

  fn preview(index: Int, area: Area) {
    studio.preview(plan => plan.phones[phone].overlays[index].area = area)
  }

  fn finish(event: PointerEvent) {
    if @grip?.0 != event.id { return }
    @grip = none
    studio.commit()
  }

  fn abandon() {
    if @grip.take() is not none { studio.cancel() }
  }

  <svg
    class="sketch"
    viewBox="0 0 {screen_size} {screen_size}"
    preserveAspectRatio="none"
    role="img"
    aria-label="The overlays on the screen"
    on.pointerdown={await begin(event)}
    on.pointermove={follow(event)}
    on.pointerup={finish(event)}
    on.pointercancel={abandon()}
  >
    for index, area in @areas key index {
      <rect
        class.picked={@picked == index}
        x={area.left}
        y={area.top}
        width={area.right - area.left}
        height={area.bottom - area.top}
      />
    }
    if @picked_area is some(area) {
      for index, corner in sketching.corners(area) key index {
        <path class="handle" d="M{corner.x} {corner.y}h0"/>
      }
    }
  </svg>
  if @grip is not none { <Interruptions on.interrupt={abandon()}/> }
}

fn place_of(event: PointerEvent) -> Corner {
  Corner {
    x: (event.x / event.width * F64(screen_size)).round().to_int_clamped(0, screen_size),
    y: (event.y / event.height * F64(screen_size)).round().to_int_clamped(0, screen_size),
  }
}

// If the pointer is on a corner of the area, this is the opposite one, which stays put.
fn anchor_for(area: Area, event: PointerEvent) -> Corner? {
  corners = sketching.corners(area)
  index = try corners.find_where(corner => {
    (F64(corner.x) / F64(screen_size) * event.width - event.x).hypot(
      F64(corner.y) / F64(screen_size) * event.height - event.y
    ) < 12.0
  })

  corners[(index + 2) % 4]
}
