// A Remove button that stays where it is, and goes on to stand for the next thing. Stet only drops
// the rest of a double click or tap if another control has come under the pointer, so each click
// puts a new button there. A key, whose click_count is 0, leaves the button and so keeps its focus.
pub view RemoveButton(on.remove, children: view(), ...button) {
  var clicks = 0

  fn press(event: PointerEvent) {
    if event.click_count > 0 { @clicks += 1 }
    on.remove()
  }

  <button key={@clicks} class="ghost icon small" on.click={press(event)} ...>children()</button>
}
