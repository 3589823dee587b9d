// The shading on the table, drawn as if the camera were a lamp.
import ../rules/shading { Run, Strip, shade, strip_depth, visible_percent }
import ../studio

live strips = shade(studio.cue.stage, studio.plan.camera, studio.plan.phones)

pub view Light() {
  <rect class="outside" width={studio.plan.table.width} height={studio.plan.table.depth}/>
  <path class="overlaid" d={outline(strip => strip.in_frame)}/>
  <path class="shadowed" d={outline(strip => strip.uncovered)}/>
  <path class="visible" d={outline(strip => strip.visible)}/>
}

fn outline(runs_of: fn(Strip) -> List<Run>) -> Text {
  depth = studio.plan.table.depth
  var path = ""
  for strip in @strips {
    for run in runs_of(strip) {
      (from, to) = (run.from.to_fixed(0), run.to.to_fixed(0))
      path.add("M{from} {depth - strip.front}H{to}v-{strip_depth}H{from}z")
    }
  }

  path
}

pub view Legend() {
  <ul class="legend" aria-label="Shading">
    <li>
      <i class="visible"></i>
      <b>"Visible on all chosen phones: {visible_percent(@strips, studio.plan.table.width)}%"</b>
    </li>
    <li><i class="overlaid"></i>"Under an overlay"</li>
    <li><i class="shadowed"></i>"Behind something"</li>
    <li><i class="outside"></i>"Out of frame"</li>
    <li><i class="dot"></i>"The featured label passes here"</li>
  </ul>
}
