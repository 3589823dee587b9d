// The table from above, where things are dragged.
import ../rules/items { Id }
import ../rules/stage { Spot }
import ../rules/steering
import ../studio
import ./fields { finish_typing }
import ./interruptions { Interruptions }
import ./light { Light }
import ./pieces { Ghosts, Marks, Pieces, piece_under }
import ./scout { ClearSpots }
import ./tabletop { Paper, Rulers }

// An item that's being dragged. `marks` has the spots that it's drawn to.
data Grip {
  id: Id,
  pointer: Int,
  from: Spot,
  grabbed_at: (Int, Int),
  marks: List<Spot>,
  has_moved: Bool = false,
}

live paper = Paper.around(studio.plan.table)

fn on_table(event: PointerEvent) -> (Int, Int) {
  x = @paper.left + event.x / event.width * @paper.width
  y = F64(studio.plan.table.depth) - @paper.top - event.y / event.height * @paper.height
  (x.round().to_int_clamped(-3000, 5000), y.round().to_int_clamped(-3000, 5000))
}

fn pixels(count: F64) -> Int { (count * @paper.pen).to_int_clamped(low: 1) }

pub view Board() {
  var grip: Grip? = none

  fn grab(event: PointerEvent) {
    if event.button != 0 or @grip is not none { return }

    // These are found first, since what was typed may be a new size that moves things.
    (pressed, (x, y)) = (piece_under(event), on_table(event))
    await finish_typing(event)
    stage = studio.cue.stage
    id = pressed else return
    piece = stage.pieces.get(id) else return
    marks = studio.show.marks.keys()
      .filter(mark => mark.riser != id)
      .filter_map(mark => mark.spot_on(stage))
    @grip = Grip { id, pointer: event.id, from: piece.spot, grabbed_at: (x, y), marks }
    studio.pick(id)
    studio.preview(_ => {})
  }

  fn drag(event: PointerEvent) {
    dragged = @grip else return

    // Undo, another turn or another tab has dropped the preview, and so ended the drag.
    if dragged.pointer != event.id or not studio.is_previewing { return }
    (x, y) = on_table(event)
    (dx, dy) = (x - dragged.grabbed_at.0, y - dragged.grabbed_at.1)
    if not dragged.has_moved and dx.abs() + dy.abs() < pixels(4.0) { return }

    wish = steering.snapped(
      Spot { x: dragged.from.x + dx, y: dragged.from.y + dy },
      dragged.marks,
      pixels(9.0),
    )
    turn = studio.turn
    studio.preview(plan => _ = plan.put(turn, dragged.id, wish))
    @grip = Grip { ..dragged, has_moved: true }
  }

  fn release(event: PointerEvent) {
    if @grip?.pointer != event.id { return }
    @grip = none
    studio.commit()
  }

  fn abandon() {
    if @grip.take() is not none { studio.cancel() }
  }

  <svg
    class="board"
    class.gripping={@grip is not none}
    role="group"
    aria-label="The table from above"
    tabindex="-1"
    viewBox={@paper.view_box()}
    style.--ratio={@paper.ratio()}
    on.pointerdown={await grab(event)}
    on.pointermove={drag(event)}
    on.pointerup={release(event)}
    on.pointercancel={abandon()}
  >
    <Light/>
    <Rulers table={studio.plan.table} pen={@paper.pen}/>
    <Ghosts/>
    <Pieces are_risers={true} pen={@paper.pen}/>
    <ClearSpots pen={@paper.pen}/>
    <Marks pen={@paper.pen}/>
    <Pieces are_risers={false} pen={@paper.pen}/>
  </svg>
  if @grip is not none { <Interruptions on.interrupt={abandon()}/> }
}
