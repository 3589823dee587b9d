// The moves that lead into a turn.
import icons { Icon }
import ../rules/show { Cue }
import ../rules/words
import ../studio
import ./remover { RemoveButton }

pub view Changeover() {
  turn = studio.turn

  <section class="changeover panel" aria-label="Moves">
    <header>
      <h2>{heading(studio.cue, turn + 1)}</h2>
      if studio.plan.turns.size > 1 {
        <RemoveButton
          aria-label="Remove turn {turn + 1}"
          data-tip="Remove turn {turn + 1}"
          on.remove={remove_turn()}
        >
          <Icon name={icons.trash}/>
        </RemoveButton>
      }
    </header>
    <label>
      <input
        type="checkbox"
        checked={studio.cue.is_skipped}
        on.change={studio.change(plan => plan.set_skipped(turn, checked))}
      />
      "Skip this turn"
    </label>
    <MoveList cue={studio.cue}/>
  </section>
}

fn heading(cue: Cue, number: Int) -> Text {
  if cue.is_skipped { return "Turn {number}" }
  previous = cue.follows else return "To set up turn {number}"
  "From turn {previous + 1} to turn {number}"
}

pub view MoveList(cue: Cue) {
  if cue.is_skipped {
    <p class="muted">"This turn is skipped."</p>
  } else if cue.moves.is_empty() {
    <p class="muted">"Nothing moves."</p>
  } else {
    if words.first_lift(cue) is some(line) { <p class="lift">{line}</p> }
    <ol class="moves">
      for move in cue.moves { <li>{words.instruction(move, cue, studio.show.marks)}</li> }
    </ol>
  }
}

fn remove_turn() {
  turn = studio.turn
  studio.change(plan => plan.remove_turn(turn))
  studio.go_to_turn(studio.plan.turns[max(turn - 1, 0)].id)
}
