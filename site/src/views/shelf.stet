// Every product and riser in the show, whether it's on the table in this turn or not.
import icons { Icon }
import ../rules/items { Color, Item }
import ../rules/naming
import ../rules/samples
import ../studio
import ./inspector { Inspector }

pub view Shelf() {
  <section class="shelf panel" aria-label="Products and risers">
    <div class="chips">
      for id, item in studio.plan.items {
        is_off = not studio.cue.stage.pieces.has(id)
        <button
          class="item small tone-{item.color.name}"
          class.off={is_off}
          aria-label="Pick {item.name}"
          aria-description={if item.is_pinned { "Pinned" } else { none }}
          aria-pressed={studio.picked == id}
          on.click={studio.pick(id)}
        >
          <i></i>
          <span>{item.name}</span>
          if item.is_pinned {
            <small class="pinned" title="Pinned"><Icon name={icons.pin}/></small>
          }
          if is_off { <small>"off"</small> }
        </button>
      }
      <button class="ghost small" aria-label="Add a product" on.click={add_product()}>
        <Icon name={icons.plus}/>"Product"
      </button>
      <button
        class="ghost small"
        aria-label="Add a riser"
        on.click={add(samples.riser(unused_name("Riser"), 180, 140, 80))}
      >
        <Icon name={icons.plus}/>"Riser"
      </button>
    </div>
    if studio.picked is some(id) {
      <Inspector key={id} id={id}/>
    } else if studio.plan.items.is_empty() {
      <p class="muted">
        "The table is bare. Add a product, and give it the measurements of its box."
      </p>
    }
  </section>
}

fn unused_name(stem: Str) -> Text {
  naming.unused_name(stem, studio.plan.items.map((_, item) => item.name))
}

fn add_product() {
  items = studio.plan.items.values()
  rarest = Color.all
    .filter(color => color != :wood)
    .min_by(color => items.count(item => item.color == color))
  add(samples.product(unused_name("Product"), rarest else :jade, 100, 70, 140))
}

fn add(item: Item) {
  turn = studio.turn
  var id = 0
  studio.change(plan => id = plan.add_item(turn, item))
  studio.pick(id)
}
