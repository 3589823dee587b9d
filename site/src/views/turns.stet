// The running order.
import icons { Icon }
import extra/sortable { Sortable }
import widgets/menus
import ../notices
import ../rules/arranging
import ../rules/items { Id }
import ../rules/words
import ../studio
import ./frames { TurnBadge }

pub view Turns() {
  products = studio.plan.items.filter((_, item) => not item.is_riser())

  <section class="turns panel" aria-label="Running order">
    <header>
      <h2>"Running order"</h2>
      <menus.Menu class="ghost small" aria-label="Add a turn" disabled={products.is_empty()}>
        view label() { <Icon name={icons.plus}/>"Turn" }
        for id, item in products {
          <menus.MenuItem on.click={add_turn(id)}>"Feature {item.name}"</menus.MenuItem>
        }
      </menus.Menu>
    </header>
    <button
      class="arrange"
      disabled={not studio.plan.phones.any(phone => phone.is_chosen)}
      on.click={arrange()}
    >
      <Icon name={icons.wand_sparkles}/>"Arrange the show"
    </button>
    <Sortable
      items={studio.plan.turns}
      id={turn => turn.id}
      name={turn => words.name_of(studio.plan, turn.featured)}
      label="Turns"
      by_handle_only
      on.move={studio.change(plan => plan.move_turn(value.id, value.to.index))}
    >
      view row(turn) { <TurnButton id={turn.id}/> }
    </Sortable>
  </section>
}

view TurnButton(id: Int) {
  index = studio.show.cues.find_where(cue => cue.turn_id == id) else return
  cue = studio.show.cues[index]
  name = words.name_of(studio.plan, cue.featured)

  <button
    class="turn plain"
    class.skipped={cue.is_skipped}
    aria-label="Turn {index + 1}: {name}"
    aria-pressed={index == studio.turn}
    on.click={studio.go_to_turn(id)}
  >
    <span class="turn-number">{index + 1}</span>
    <b>{name}</b>
    <span class="details">
      if cue.is_skipped {
        <span class="badge">"Skipped"</span>
      } else {
        <TurnBadge cue={cue}/>
        <small>{cue.moves.size.with_noun("move", "moves")}</small>
      }
    </span>
  </button>
}

fn arrange() {
  studio.change(plan => plan = arranging.arranged(plan))
  notices.show(words.outcome(studio.show, studio.plan), duration: 15s)
}

fn add_turn(featured: Id) {
  var id = 0
  studio.change(plan => id = plan.add_turn(featured))
  studio.go_to_turn(id)
}
