// Keeping a plan as a file, opening one, and starting again.
import browser
import icons { Icon }
import json
import uploads
import widgets/menus
import widgets/toasts
import ../rules/naming
import ../rules/plan { Plan }
import ../rules/samples
import ../rules/words
import ../studio

pub view FileTools() {
  <menus.Menu class="ghost" aria-label="New">
    view label() {
      <Icon name={icons.file_plus}/><span class="wide-only">"New"</span>
    }
    <menus.MenuItem on.click={start_over(samples.cleared(studio.plan))}>
      "A bare table, with this camera and these phones"
    </menus.MenuItem>
    <menus.MenuItem on.click={start_over(samples.tea_shop())}>"The sample tea sale"</menus.MenuItem>
  </menus.Menu>
  <uploads.FileButton
    class="ghost"
    aria-label="Open"
    accept=".json,application/json"
    multiple={false}
    on.files={for file in value { open(file) }}
  >
    <Icon name={icons.folder_open}/><span class="wide-only">"Open"</span>
  </uploads.FileButton>
  <button class="ghost" aria-label="Download" on.click={download()}>
    <Icon name={icons.download}/><span class="wide-only">"Download"</span>
  </button>
}

fn download() {
  Files.download(File([json.encode(studio.plan)], "{studio.plan.title}.json"))
}

action open(file: File) {
  queue if running

  text = await Files.read_text(file)
  if json.try_decode<Plan>(text else "") is some(plan) {
    mended = naming.with_clear_names(plan)
    start_over(mended)
    announce_new_names(plan, mended)
  } else {
    toasts.show("That file isn't a plan from this page, so nothing has changed.", kind: :error)
  }
}

fn announce_new_names(given: Plan, mended: Plan) {
  items = mended.items.filter((id, item) => item.name != given.items[id].name)
  var new_names = items.map((_, item) => item.name)
  for at, phone in mended.phones {
    if phone.name != given.phones[at].name { new_names.push(phone.name) }
  }

  if new_names.is_empty() { return }
  toasts.show(
    "Some names were blank or taken, so there's now {words.listed(new_names)}.",
    kind: :warning,
    duration: 10s,
  )
}

fn start_over(next: Plan) {
  studio.start_from(next)
  toasts.show("“{next.title}” is open. Undo brings back the plan before it.")
}
