// The table from above, where things are dragged or moved with the keys.
import ../rules/items { Id }
import ../rules/placing
import ../rules/stage { Piece, Spot }
import ../studio
import ./interruptions { Interruptions }
import ./light { Light }
import ./scout { ClearSpots }
import ./tabletop { Footprint, Paper, Rulers, Tape, Thing }

// An item that's held. `marks` has the spots that it's drawn to.
data Grip {
  id: Id,
  pointer: Int,
  from: Spot,
  grabbed_at: (Int, Int),
  marks: List<Spot>,
  has_moved: Bool = false,
}

var grip: Grip? = none
live paper = Paper.around(studio.plan.table)

fn on_table(event: PointerEvent) -> (Int, Int) {
  x = @paper.left + event.x / event.width * @paper.width
  y = F64(studio.plan.table.depth) - @paper.top - event.y / event.height * @paper.height
  (x.round().to_int_clamped(-3000, 5000), y.round().to_int_clamped(-3000, 5000))
}

fn pixels(count: F64) -> Int { (count * @paper.pen).to_int_clamped(low: 1) }

fn grab(event: PointerEvent) {
  if event.button != 0 or @grip is not none { return }
  stage = studio.cue.stage
  (x, y) = on_table(event)
  id = placing.item_at(stage, x, y) else return
  marks = studio.show.marks.keys()
    .filter(mark => mark.riser != id)
    .filter_map(mark => mark.spot_on(stage))
  @grip = Grip { id, pointer: event.id, from: stage.pieces[id].spot, grabbed_at: (x, y), marks }
  studio.pick(id)
  studio.preview(_ => {})
}

fn drag(event: PointerEvent) {
  held = @grip else return

  // Undo, another turn or another tab has dropped the preview, and so ended the drag.
  if held.pointer != event.id or not studio.is_previewing { return }
  (x, y) = on_table(event)
  (dx, dy) = (x - held.grabbed_at.0, y - held.grabbed_at.1)
  if not held.has_moved and dx.abs() + dy.abs() < pixels(4.0) { return }

  wish = placing.snapped(Spot { x: held.from.x + dx, y: held.from.y + dy }, held.marks, pixels(9.0))
  turn = studio.turn
  studio.preview(plan => _ = plan.put(turn, held.id, wish))
  @grip = Grip { ..held, has_moved: true }
}

fn release(event: PointerEvent) {
  if @grip?.pointer != event.id { return }
  @grip = none
  studio.commit()
}

fn abandon() {
  if @grip.take() is not none { studio.cancel() }
}

fn press(id: Id, event: KeyEvent) {
  if @grip is not none or event.ctrl or event.meta or event.alt { return }
  step = if event.shift { 50 } else { 10 }
  turn = studio.turn
  match event.key {
    "ArrowLeft" => nudge(id, -step, 0)
    "ArrowRight" => nudge(id, step, 0)
    "ArrowUp" => nudge(id, 0, step)
    "ArrowDown" => nudge(id, 0, -step)
    "Delete" | "Backspace" => studio.change(plan => plan.take_off(turn, id))
    else => return
  }

  event.prevent_default()
}

fn nudge(id: Id, dx: Int, dy: Int) {
  after = placing.stepped(studio.cue.stage, id, dx, dy) else return
  turn = studio.turn
  studio.change(plan => plan.set_stage(turn, after))
}

pub view Board() {
  stage = studio.cue.stage

  <svg
    class="board"
    class.holding={@grip is not none}
    role="group"
    aria-label="The table from above"
    tabindex="-1"
    viewBox={@paper.view_box()}
    style.--ratio={@paper.ratio()}
    on.pointerdown={grab(event)}
    on.pointermove={drag(event)}
    on.pointerup={release(event)}
    on.pointercancel={abandon()}
  >
    <Light/>
    <Rulers table={stage.table} pen={@paper.pen}/>
    <Ghosts/>
    <Marks are_on_risers={false}/>
    <Pieces are_risers={true}/>
    <ClearSpots pen={@paper.pen}/>
    <Marks are_on_risers={true}/>
    <Pieces are_risers={false}/>
  </svg>
  if @grip is not none { <Interruptions on.interrupt={abandon()}/> }
}

view Pieces(are_risers: Bool) {
  cue = studio.cue

  for id, piece in cue.stage.pieces {
    if piece.item.is_riser() != are_risers { continue }
    <g
      class="piece tone-{piece.item.color.name}"
      class.picked={studio.picked == id}
      role="button"
      tabindex="0"
      aria-label="{piece.item.name} on the table"
      on.focus={studio.pick(id)}
      on.keydown={press(id, event)}
    >
      <Thing piece={piece} depth={cue.stage.table.depth} pen={@paper.pen}/>
      if cue.featured == id {
        <g
          class="star"
          class.passing={cue.verdict is :clear}
          transform="translate({piece.right()} {cue.stage.table.depth - piece.back()}) scale({@paper.pen})"
        >
          <circle r="10"/>
          <path d="M0 -6.5L1.9 -2.3L6.3 -1.9L3 1.1L3.9 5.5L0 3.2L-3.9 5.5L-3 1.1L-6.3 -1.9L-1.9 -2.3Z"/>
        </g>
      }
    </g>
  }
}

view Marks(are_on_risers: Bool) {
  stage = studio.cue.stage

  for mark, letter in studio.show.marks key letter {
    if (mark.riser is not none) != are_on_risers { continue }
    spot = mark.spot_on(stage) else continue
    <Tape letter={letter} spot={spot} depth={stage.table.depth} pen={@paper.pen}/>
  }
}

// Where things were in the turn before, if they've moved.
view Ghosts() {
  cue = studio.cue
  depth = cue.stage.table.depth

  for move in cue.moves {
    was = cue.before.pieces.get(move.id) else continue
    <g class="ghost-piece tone-{was.item.color.name}">
      <Footprint class="was" piece={was} depth={depth}/>
      if move.to is some(to) {
        back = depth - was.item.size.depth / 2
        <line x1={was.spot.x} y1={back - was.spot.y} x2={to.spot.x} y2={back - to.spot.y}/>
      }
    </g>
  }
}
