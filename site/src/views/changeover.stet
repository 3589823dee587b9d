// The moves that lead into a turn.
import ../rules/show { Cue }
import ../rules/words
import ../studio

pub view Changeover() {
  turn = studio.turn

  <section class="changeover panel" aria-label="Moves">
    <h2>
      if turn == 0 { "To set up turn 1" } else { "From turn {turn} to turn {turn + 1}" }
    </h2>
    <MoveList cue={studio.cue}/>
    if studio.plan.turns.size > 1 {
      <button class="ghost small" on.click={remove_turn()}>"Remove turn {turn + 1}"</button>
    }
  </section>
}

pub view MoveList(cue: Cue) {
  if cue.moves.is_empty() {
    <p class="muted">"Nothing moves."</p>
  } else {
    <ol class="moves">
      for move in cue.moves { <li>{words.instruction(move, cue, studio.show.marks)}</li> }
    </ol>
  }
}

fn remove_turn() {
  turn = studio.turn
  studio.change(plan => _ = plan.turns.remove(turn))
  studio.go_to_turn(studio.plan.turns[max(turn - 1, 0)].id)
}
