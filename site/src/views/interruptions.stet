// Drawn for as long as a drag lasts. It hears Escape wherever the focus is, and hears the window
// being left, after which the pointer's release might never be reported.
pub view Interruptions(on.interrupt) {
  task hear_escape {
    await Window.wait_for_key("Escape")
    await on.interrupt()
  }

  task hear_leaving {
    await Window.wait_for(["blur"])
    await on.interrupt()
  }
}
