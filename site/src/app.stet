// A planner for a live shopping table, which keeps products clear of the comments.
import icons { Icon }
import widgets/shortcuts
import widgets/toasts
import widgets/tooltips
import ./studio
import ./views/bench { Bench }
import ./views/changeover { Changeover }
import ./views/frames { Frames }
import ./views/rig { Rig }
import ./views/shelf { Shelf }
import ./views/turns { Turns }

type Command = undo | redo

const commands = [
  shortcuts.Command { id: Command.undo, label: "Undo", keys: "mod+z" },
  shortcuts.Command { id: Command.redo, label: "Redo", keys: "mod+shift+z" },
  shortcuts.Command { id: Command.redo, label: "Redo", keys: "mod+y" },
]

fn run(command: Command) {
  match command {
    :undo => studio.step_back()
    :redo => studio.step_forward()
  }
}

view Page() {
  var listener = shortcuts.Listener()

  <div
    class="app"
    on.keydown={if @listener.press(event, commands) is some(command) { run(command) }}
  >
    <header class="top-bar">
      <h1>"Products Clear of the Comments"</h1>
      <div class="row end">
        <button
          class="ghost icon"
          aria-label="Undo"
          data-tip="Undo"
          disabled={not studio.can_undo}
          on.click={run(:undo)}
        >
          <Icon name={icons.undo_2}/>
        </button>
        <button
          class="ghost icon"
          aria-label="Redo"
          data-tip="Redo"
          disabled={not studio.can_redo}
          on.click={run(:redo)}
        >
          <Icon name={icons.redo_2}/>
        </button>
      </div>
    </header>
    <main>
      <div class="workbench">
        <div class="column"><Turns/><Changeover/></div>
        <div class="column"><Bench/><Shelf/></div>
        <div class="column"><Frames/><Rig/></div>
      </div>
    </main>
    <toasts.ToastList/>
    <tooltips.Tooltips/>
  </div>
}
