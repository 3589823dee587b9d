// What's on the table in this turn. Each piece can take the focus, and be moved with the keys.
import browser
import ../rules/items { Id }
import ../rules/steering
import ../studio
import ./tabletop { Footprint, Tape, Thing }

pub view Pieces(are_risers: Bool, pen: F64) {
  cue = studio.cue

  // The featured product is drawn last, so that nothing covers its star.
  for id in cue.stage.pieces.keys().sorted_by(id => cue.featured == id) {
    piece = cue.stage.pieces[id]
    if piece.item.is_riser() != are_risers { continue }
    <g
      class="piece tone-{piece.item.color.name}"
      class.picked={studio.picked == id}
      data-piece={id}
      role="button"
      tabindex="0"
      aria-label="{piece.item.name} on the table"
      on.focus={studio.pick(id)}
      on.keydown={press(id, event)}
    >
      <Thing piece={piece} depth={cue.stage.table.depth} pen={pen}/>
      if cue.featured == id {
        <g
          class="star"
          class.passing={cue.verdict is :clear}
          transform="translate({piece.right()} {cue.stage.table.depth - piece.back()}) scale({pen})"
        >
          <circle r="10"/>
          <path d="M0 -6.5L1.9 -2.3L6.3 -1.9L3 1.1L3.9 5.5L0 3.2L-3.9 5.5L-3 1.1L-6.3 -1.9L-1.9 -2.3Z"/>
        </g>
      }
    </g>
  }
}

// This goes by what's drawn, since a star and an outline reach beyond their product's footprint.
pub fn piece_under(press: PointerEvent) -> Id? {
  drawn = try document.element_from_point(press.client_x, press.client_y)
  drawn.closest("[data-piece]")?.get_attribute("data-piece")?.to_int()
}

pub view Marks(pen: F64) {
  stage = studio.cue.stage

  for mark, letter in studio.show.marks key letter {
    spot = mark.spot_on(stage) else continue
    if mark.is_stood_over(stage) { continue }
    <Tape letter={letter} spot={spot} depth={stage.table.depth} pen={pen}/>
  }
}

// Where things were before this turn's moves.
pub view Ghosts() {
  cue = studio.cue
  depth = cue.stage.table.depth

  for move in cue.moves {
    was = cue.before.pieces.get(move.id) else continue
    <g class="ghost-piece tone-{was.item.color.name}">
      <Footprint class="was" piece={was} depth={depth}/>
      if move.to is some(to) {
        back = depth - was.item.size.depth / 2
        <line x1={was.spot.x} y1={back - was.spot.y} x2={to.spot.x} y2={back - to.spot.y}/>
      }
    </g>
  }
}

fn press(id: Id, event: KeyEvent) {
  if event.ctrl or event.meta or event.alt { return }
  step = if event.shift { 50 } else { 10 }
  turn = studio.turn
  match event.key {
    "ArrowLeft" => nudge(id, -step, 0)
    "ArrowRight" => nudge(id, step, 0)
    "ArrowUp" => nudge(id, 0, step)
    "ArrowDown" => nudge(id, 0, -step)
    "Delete" | "Backspace" => studio.change(plan => plan.take_off(turn, id))
    else => return
  }

  event.prevent_default()
}

fn nudge(id: Id, dx: Int, dy: Int) {
  after = steering.stepped(studio.cue.stage, id, dx, dy) else return
  turn = studio.turn
  studio.change(plan => plan.set_stage(turn, after))
}
