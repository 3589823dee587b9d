// The spots where the featured product would pass, and a button that takes it to the nearest.
import icons { Icon }
import ../rules/items { Id, Item }
import ../rules/safety { Outlook }
import ../rules/scouting
import ../rules/stage { Piece, Spot, gap_squared }
import ../studio

// These are apart from the plan so that the search isn't run again while the product is dragged.
live featured: (Id, Item)? = studio.cue.featured.map(id => (id, studio.plan.items[id]))

live others = if @featured is some((id, _)) {
  studio.cue.stage.without(id)
} else {
  studio.cue.stage
}

live camera = studio.plan.camera
live phones = studio.plan.phones
live room = studio.plan.room_to_spare
live outlook = Outlook(@others, @camera, @phones)

live spots: List<Spot> = match @featured {
  some((id, item)) => scouting.clear_spots(@others, id, item, @camera, @phones)
  none => []
}

live has_safe_spot =
  @featured is some((_, item)) and @spots.any(spot => @outlook.suits(Piece { item, spot }, @room))

pub view ClearSpots(pen: F64) {
  depth = studio.plan.table.depth

  <path
    class="clear-spots"
    stroke-width={5.0 * pen}
    d={@spots.map(spot => "M{spot.x} {depth - spot.y}h0").join("")}
  />
}

fn go_to_nearest() {
  (id, item) = @featured else return
  from = studio.cue.stage.pieces.get(id)?.spot else studio.plan.middle_for(item)
  nearest = @spots.min_by(spot => gap_squared(spot, from)) else return
  best = scouting.nearest_safe(@spots, Piece { item, spot: from }, @outlook, @room) else nearest
  turn = studio.turn
  studio.change(plan => _ = plan.put(turn, id, best))
  studio.pick(id)
}

pub view Remedy() {
  if studio.cue.is_tight and not @has_safe_spot { return }

  if @spots.is_empty() {
    <small class="no-spot">"No clear spot was found. Try a riser, or move the camera."</small>
  } else {
    <button class="primary" on.click={go_to_nearest()}>
      <Icon name={icons.wand_sparkles}/>"Move to a clear spot"
    </button>
  }
}
