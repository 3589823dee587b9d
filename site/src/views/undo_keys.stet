// The keys for Undo and Redo.
import widgets/shortcuts

pub type Command = undo | redo

const commands = [
  shortcuts.Command { id: Command.undo, label: "Undo", keys: "mod+z" },
  shortcuts.Command { id: Command.redo, label: "Redo", keys: "mod+shift+z" },
  shortcuts.Command { id: Command.redo, label: "Redo", keys: "mod+y" },
]

// These keys are taken from the browser even in a field. Its own undo would bring back text from
// before the last Enter, or in another field, and that would then be entered as a new edit.
pub fn command_for(event: KeyEvent) -> Command? {
  var listener = shortcuts.Listener()
  listener.press(KeyEvent { ..event, in_text_field: false }, commands)
}
