// The camera's settings, with a view of it from the side, the table's size and the room to spare.
import ../rules/camera {
  Camera, max_distance, max_height, max_lens, max_tilt, min_distance, min_height, min_lens,
  min_tilt,
}
import ../rules/plan { Plan }
import ../rules/safety { max_room, min_room }
import ../rules/stage { max_extent, min_extent }
import ../studio
import ./fields { Measure, Slider, Unit }

table Setting | label: Str      | low: Int     | high: Int    | unit: Unit {
  height      | "Camera height" | min_height   | max_height   | :cm
  lens        | "Lens"          | min_lens     | max_lens     | :mm
  distance    | "Distance"      | min_distance | max_distance | :cm
  tilt        | "Tilt down"     | min_tilt     | max_tilt     | :degrees
}

fn Setting.of(self, camera: Camera) -> Int {
  match self {
    :height => camera.height
    :lens => camera.lens
    :distance => camera.distance
    :tilt => camera.tilt
  }
}

fn Setting.set(self, edit plan: Plan, amount: Int) {
  match self {
    :height => plan.camera.height = amount
    :lens => plan.camera.lens = amount
    :distance => plan.camera.distance = amount
    :tilt => plan.camera.tilt = amount
  }
}

pub view Rig() {
  <section class="rig panel" aria-label="Camera and table">
    <div class="settings">
      for setting in Setting.all {
        <Slider
          label={setting.label}
          amount={setting.of(studio.plan.camera)}
          low={setting.low}
          high={setting.high}
          unit={setting.unit}
          on.slide={studio.preview(plan => setting.set(edit plan, value))}
          on.set={studio.change(plan => setting.set(edit plan, value))}
          on.interrupt={studio.cancel()}
        />
      }
      <Measure
        label="Table width"
        amount={studio.plan.table.width}
        low={min_extent}
        high={max_extent}
        on.set={studio.remeasure(plan => plan.table.width = value)}
      />
      <Measure
        label="Table depth"
        amount={studio.plan.table.depth}
        low={min_extent}
        high={max_extent}
        on.set={studio.remeasure(plan => plan.table.depth = value)}
      />
      <Measure
        label="Room to spare"
        amount={studio.plan.room_to_spare}
        low={min_room}
        high={max_room}
        on.set={studio.change(plan => plan.room_to_spare = value)}
      />
      <small>"How far off its mark the crew may set a product."</small>
    </div>
    <figure>
      <SideView/>
      <figcaption>
        "Measure the camera from the tabletop and its front edge. The lens is a 35 mm equivalent."
      </figcaption>
    </figure>
  </section>
}

// The drawing is in millimeters from the table's front edge, with its y running down.
view SideView() {
  (camera, stage) = (studio.plan.camera, studio.cue.stage)
  tallest = stage.pieces.map((_, piece) => stage.block(piece).top).max() else 0
  pen = F64(max((camera.distance + stage.table.depth) * 10 / 16, max(camera.height, tallest)))
    / 100.0
  (x, y) = (-F64(camera.distance), -F64(camera.height))
  spread = camera.half_view().tan() * 300.0

  <svg
    viewBox="{x - 24.0 * pen} {-120.0 * pen} {192.0 * pen} {144.0 * pen}"
    role="img"
    aria-label="The camera and the table from the side"
  >
    <path
      class="stand"
      d="M{x} {y}V{24.0 * pen}M{8.0 * pen} 0V{24.0 * pen}M{F64(stage.table.depth) - 8.0 * pen} 0V{24.0 * pen}"
    />
    <g transform="translate({x} {y}) rotate({camera.tilt}) scale({pen})">
      <path class="beam" d="M0 0L300 {-spread}V{spread}Z"/>
      <rect class="camera" x="-7" y="-11" width="7" height="22" rx="2"/>
    </g>
    <rect class="top" width={stage.table.depth} height={4.0 * pen}/>
    for _, piece in stage.pieces {
      block = stage.block(piece)
      <rect
        class="thing tone-{piece.item.color.name}"
        x={block.front}
        y={-block.top}
        width={piece.item.size.depth}
        height={piece.item.size.height}
      />
    }
  </svg>
}
