// A planner for a live shopping table, which keeps products clear of the comments.
import icons { Icon }
import widgets/tabs
import widgets/toasts
import widgets/tooltips
import ./studio
import ./views/bench { Bench }
import ./views/files { FileTools, ReplaceQuestion }
import ./views/handsets { Handsets }
import ./views/sheet { RunSheet }
import ./views/undo_keys { Command, command_for }

table Screen | label: Str {
  table      | "Table"
  phones     | "Phones"
  sheet      | "Run sheet"
}

fn run(command: Command) {
  match command {
    :undo => studio.step_back()
    :redo => studio.step_forward()
  }
}

view Page() {
  var screen = Screen.table

  // A drag can't be finished once its screen has gone.
  fn show(next: Screen) {
    studio.cancel()
    @screen = next
  }

  <div class="app" on.keydown={if command_for(event) is some(command) { run(command) }}>
    <header class="top-bar">
      <hgroup>
        <h1>"Products Clear of the Comments"</h1><p>"A tabletop planner for live shopping"</p>
      </hgroup>
      <tabs.Tabs
        id="screens"
        aria-label="Screens"
        items={Screen.all}
        selected={@screen}
        on.select={show(value)}
      >
        view label(choice) { {choice.label} }
      </tabs.Tabs>
      <div class="tools row end">
        <FileTools/>
        <button
          class="ghost icon"
          aria-label="Undo"
          data-tip="Undo"
          disabled={not studio.can_undo}
          on.click={run(:undo)}
        >
          <Icon name={icons.undo_2}/>
        </button>
        <button
          class="ghost icon"
          aria-label="Redo"
          data-tip="Redo"
          disabled={not studio.can_redo}
          on.click={run(:redo)}
        >
          <Icon name={icons.redo_2}/>
        </button>
      </div>
    </header>
    if studio.has_save_failed {
      <p class="alert danger" role="alert">
        "This browser couldn't save your changes. Download the plan to keep them."
      </p>
    } else if studio.was_unreadable {
      <p class="alert warning" role="alert">
        "The plan that was saved here couldn't be read, so this is the sample."
      </p>
    }
    <main>
      <tabs.Panel id="screens">
        match @screen {
          :table => <Bench/>
          :phones => <Handsets/>
          :sheet => <RunSheet/>
        }
      </tabs.Panel>
    </main>
    <ReplaceQuestion/>
    <toasts.ToastList/>
    <tooltips.Tooltips/>
  </div>
}
