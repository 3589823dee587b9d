// The running order.
import ../rules/words
import ../studio
import ./frames { Badge }

pub view Turns() {
  <nav class="turns" aria-label="Turns">
    for index, cue in studio.show.cues {
      name = words.name_of(studio.plan, cue.featured)
      <button
        class="turn plain"
        aria-label="Turn {index + 1}: {name}"
        aria-pressed={index == studio.turn}
        on.click={studio.go_to_turn(cue.turn_id)}
      >
        <span class="turn-number">{index + 1}</span>
        <b>{name}</b>
        <Badge verdict={cue.verdict}/>
      </button>
    }
  </nav>
}
