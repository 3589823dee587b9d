// The phone shapes: which are checked, and which is having its overlays drawn.
import icons { Icon }
import ../rules/phones { Phone }
import ../studio
import ./new_phone { NewPhone }
import ./overlays { OverlayEditor }

var wanted = 0
live open = min(@wanted, studio.plan.phones.size - 1)

pub view Handsets() {
  var is_adding = false

  fn add(phone: Phone) {
    (@is_adding, @wanted) = (false, studio.plan.phones.size)
    studio.change(plan => plan.phones.push(phone))
  }

  <div class="workbench">
    <section class="shapes panel" aria-label="Phone shapes">
      <h2>"Phone shapes"</h2>
      <p class="muted">"A label has to be clear on every one that's ticked."</p>
      <ul>
        for index, phone in studio.plan.phones key index {
          <li class.open={index == @open}>
            <input
              type="checkbox"
              aria-label="Check on {phone.name}"
              checked={phone.is_chosen}
              on.change={studio.change(plan => plan.phones[index].is_chosen = checked)}
            />
            <button
              class="plain"
              aria-label="Draw on {phone.name}"
              aria-pressed={index == @open}
              on.click={@wanted = index}
            >
              <i style.--ratio={phone.shape.ratio()}></i>
              <span>
                <b>{phone.name}</b><small>"9 : {(9.0 / phone.shape.ratio()).round_to(1)}"</small>
              </span>
            </button>
          </li>
        }
      </ul>
      <button on.click={@is_adding = true}><Icon name={icons.plus}/>"Add a shape"</button>
    </section>
    if studio.plan.phones.get(@open) is some(phone) {
      <OverlayEditor key="{@open} {phone.name}" index={@open} phone={phone}/>
    } else {
      <p class="empty panel">"Add a phone shape to check your labels on."</p>
    }
  </div>
  if @is_adding {
    <NewPhone
      taken={studio.plan.phones.map(phone => phone.name)}
      on.add={add(value)}
      on.close={@is_adding = false}
    />
  }
}
