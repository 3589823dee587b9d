// A dialog for adding a phone shape.
import unicode
import widgets/dialog
import ../rules/camera { Shape, Side, is_phone_shaped, max_side, max_tallness, min_side }
import ../rules/naming
import ../rules/phones { Phone }

pub view NewPhone(taken: List<Text>, on.add: Phone, on.close) {
  var name = ""
  var width: Int? = 1080
  var height: Int? = 2400
  var problem = ""

  fn submit() {
    typed = unicode.trim(@name)
    (across, down) = (@width else 0, @height else 0)
    if typed.is_empty() or naming.is_taken(typed, taken) {
      @problem = "Give it a name that no other phone has."
    } else if Side.of(across) is none or Side.of(down) is none {
      @problem = "The width and height have to be whole numbers from {min_side} to {max_side}."
    } else if not is_phone_shaped(across, down) {
      @problem = "The screen has to be 1 to {max_tallness} times as tall as it's wide."
    } else {
      on.add(Phone(typed, Shape { width: across, height: down }))
    }
  }

  <dialog.Dialog aria-label="New phone shape" on.close={on.close()}>
    <form on.submit={submit()}>
      <h2>"New phone shape"</h2>
      <p class="muted">
        "Give the size of a screenshot from it. It starts with typical overlays, for you to adjust."
      </p>
      <label>"Phone's name" <input maxlength="40" value={edit @name}/></label>
      <label>"Width in pixels" <input inputmode="numeric" value={edit @width}/></label>
      <label>"Height in pixels" <input inputmode="numeric" value={edit @height}/></label>
      if not @problem.is_empty() { <p class="alert danger" role="alert">{@problem}</p> }
      <footer>
        <button type="button" on.click={on.close()}>"Cancel"</button>
        <button class="primary">"Add phone"</button>
      </footer>
    </form>
  </dialog.Dialog>
}
