// The picked item's measurements, and its place in this turn.
import icons { Icon }
import ../notices
import ../rules/items { Color, Dimensions, Id, Item, Label, max_length, min_length }
import ../rules/naming
import ../rules/stage { Piece, Spot }
import ../rules/words
import ../studio
import ./fields { Measure, NameField }

pub view Inspector(id: Id) {
  item = studio.plan.items.get(id) else return

  <div class="inspector" role="group" aria-label="Details of {item.name}">
    <div class="heading">
      <NameField label="Name" name={item.name} on.set={rename(id, value)}/>
      <Swatches id={id} chosen={item.color}/>
      <button
        class="ghost icon"
        aria-label="Delete {item.name}"
        data-tip="Delete from the whole show"
        on.click={delete(id)}
      >
        <Icon name={icons.trash}/>
      </button>
    </div>
    <Sizes id={id} item={item}/>
    if studio.cue.stage.pieces.get(id) is some(piece) {
      <Whereabouts id={id} piece={piece}/>
    } else {
      <div class="row">
        <span class="muted">"It's off the table in this turn."</span>
        <button on.click={put(id, studio.plan.middle_for(item))}>"Put on the table"</button>
      </div>
    }
    if not item.is_riser() { <Pin id={id} is_pinned={item.is_pinned}/> }
  </div>
}

view Pin(id: Id, is_pinned: Bool) {
  <div class="pin">
    <label>
      <input
        type="checkbox"
        checked={is_pinned}
        on.change={studio.change(plan => plan.items[id].is_pinned = checked)}
      />
      "Pinned"
    </label>
    <small class="muted">"Arranging doesn't move a pinned product."</small>
  </div>
}

view Swatches(id: Id, chosen: Color) {
  <div class="swatches" role="group" aria-label="Color">
    for color in Color.all {
      <button
        class="plain tone-{color.name}"
        aria-label={color.name}
        aria-pressed={color == chosen}
        on.click={studio.change(plan => plan.items[id].color = color)}
      ></button>
    }
  </div>
}

view Sizes(id: Id, item: Item) {
  size = item.size

  <div class="measures">
    <Measure
      label="Width"
      amount={size.width}
      low={min_length}
      high={max_length}
      on.set={resize(id, Dimensions { ..size, width: value })}
    />
    <Measure
      label="Depth"
      amount={size.depth}
      low={min_length}
      high={max_length}
      on.set={resize(id, Dimensions { ..size, depth: value })}
    />
    <Measure
      label="Height"
      amount={size.height}
      low={min_length}
      high={max_length}
      on.set={resize(id, Dimensions { ..size, height: value })}
    />
    if item.label() is some(label) {
      <Measure
        label="Label width"
        amount={label.width}
        low={min_length}
        high={size.width}
        on.set={relabel(id, Label { ..label, width: value })}
      />
      <Measure
        label="Label height"
        amount={label.height}
        low={min_length}
        high={size.height}
        on.set={relabel(id, Label { ..label, height: value })}
      />
      <Measure
        label="Above base"
        amount={label.lift}
        low={0}
        high={size.height - label.height}
        on.set={relabel(id, Label { ..label, lift: value })}
      />
    }
  </div>
}

view Whereabouts(id: Id, piece: Piece) {
  (stage, spot, turn) = (studio.cue.stage, piece.spot, studio.turn)

  <div class="measures">
    <Measure
      label="From left"
      amount={spot.x}
      low={0}
      high={stage.table.width}
      on.set={put(id, Spot { ..spot, x: value })}
    />
    <Measure
      label="From front"
      amount={spot.y}
      low={0}
      high={stage.table.depth}
      on.set={put(id, Spot { ..spot, y: value })}
    />
    <div class="actions">
      if studio.plan.turns.size > 1 {
        <button on.click={keep_here(id, spot)}>"Keep here in every turn"</button>
      }
      <button on.click={studio.change(plan => plan.take_off(turn, id))}>"Take off"</button>
    </div>
  </div>
}

// The move lists go by name, so two things can't share one.
fn rename(id: Id, name: Text) {
  others = studio.plan.items.filter((other, _) => other != id).map((_, item) => item.name)
  if naming.is_taken(name, others + [naming.table_name]) {
    notices.show("Something else is already called {name}.", kind: :warning)
  } else {
    studio.change(plan => plan.items[id].name = copy name)
  }
}

fn resize(id: Id, size: Dimensions) {
  studio.remeasure(plan => plan.items[id] = plan.items[id].resized(size))
}

fn relabel(id: Id, label: Label) {
  studio.change(plan => plan.items[id] = plan.items[id].relabeled(label))
}

fn put(id: Id, wish: Spot) {
  turn = studio.turn
  studio.change(plan => _ = plan.put(turn, id, wish))
  if not studio.cue.stage.pieces.has(id) {
    notices.show("There's no room for it on the table.", kind: :warning)
  }
}

fn keep_here(id: Id, spot: Spot) {
  var blocked = List<Int>()
  studio.change_throughout(plan => blocked = plan.put_in_every_turn(id, spot), told_to_move: id)
  name = words.name_of(studio.plan, id)
  unlike = studio.show.turns_unlike(studio.turn, id)
  if unlike.is_empty() {
    notices.show("{name} is here in every turn.", kind: :success)
  }

  if not blocked.is_empty() {
    notices.show(
      "That spot is taken in {numbered(blocked)}, so nothing changed there.",
      kind: :warning,
    )
  }

  uneven = unlike.filter(turn => not blocked.has(turn))
  if not uneven.is_empty() {
    notices.show(
      "{name} is on this spot but at another height in {numbered(uneven)}, so it still has to be moved.",
      kind: :warning,
    )
  }
}

fn numbered(turns: [Int]) -> Text { words.listed(turns.map(turn => "turn {turn + 1}")) }

fn delete(id: Id) {
  name = words.name_of(studio.plan, id)
  studio.change_throughout(plan => plan.remove_item(id))
  notices.show("{name} was deleted from the show. Undo brings it back.")
}
