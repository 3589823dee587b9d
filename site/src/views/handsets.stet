// The phone shapes: which are checked, and which is having its overlays drawn.
import ../studio
import ./overlays { OverlayEditor }

var wanted = 0
live open = min(@wanted, studio.plan.phones.size - 1)

pub view Handsets() {
  <div class="workbench">
    <section class="shapes panel" aria-label="Phone shapes">
      <h2>"Phone shapes"</h2>
      <p class="muted">"A label has to be clear on every one that's ticked."</p>
      <ul>
        for index, phone in studio.plan.phones key index {
          <li class.open={index == @open}>
            <input
              type="checkbox"
              aria-label="Check on {phone.name}"
              checked={phone.is_chosen}
              on.change={studio.change(plan => plan.phones[index].is_chosen = checked)}
            />
            <button
              class="plain"
              aria-label="Draw on {phone.name}"
              aria-pressed={index == @open}
              on.click={@wanted = index}
            >
              <i style.--ratio={phone.shape.ratio()}></i>
              <span>
                <b>{phone.name}</b><small>"9 : {(9.0 / phone.shape.ratio()).round_to(1)}"</small>
              </span>
            </button>
          </li>
        }
      </ul>
    </section>
    if studio.plan.phones.get(@open) is some(phone) {
      <OverlayEditor key={@open} index={@open} phone={phone}/>
    }
  </div>
}
