// Keeping a plan as a file, opening one, and starting again.
import browser
import icons { Icon }
import json
import uploads
import widgets/dialog
import widgets/menus
import ../notices
import ../rules/naming
import ../rules/plan { Plan }
import ../rules/samples
import ../rules/words
import ../studio

type Replacement = bare_table | sample | opened(Plan)

// What's waiting for an answer before it takes the plan's place.
var proposed: Replacement? = none

pub view FileTools() {
  <menus.Menu class="ghost" aria-label="New">
    view label() {
      <Icon name={icons.file_plus}/><span class="wide-only">"New"</span>
    }
    <menus.MenuItem on.click={propose(:bare_table)}>
      "A bare table, with this camera and these phones"
    </menus.MenuItem>
    <menus.MenuItem on.click={propose(:sample)}>"The sample tea sale"</menus.MenuItem>
  </menus.Menu>
  <uploads.FileButton
    class="ghost"
    aria-label="Open"
    accept=".json,application/json"
    multiple={false}
    on.files={for file in value { open(file) }}
  >
    <Icon name={icons.folder_open}/><span class="wide-only">"Open"</span>
  </uploads.FileButton>
  <button class="ghost" aria-label="Download" on.click={download()}>
    <Icon name={icons.download}/><span class="wide-only">"Download"</span>
  </button>
}

pub view ReplaceQuestion() {
  if @proposed is none { return }

  <dialog.AlertDialog aria-labelledby="replace-question" on.close={@proposed = none}>
    <h2 id="replace-question">"Replace “{studio.plan.title}”?"</h2>
    <p>"Undo can bring it back, but only until the page is reloaded."</p>
    <footer>
      <button
        class="primary"
        on.click={
          download()
          accept()
        }
      >
        "Download and replace"
      </button>
      <button on.click={accept()}>"Replace"</button>
      <button autofocus on.click={@proposed = none}>"Cancel"</button>
    </footer>
  </dialog.AlertDialog>
}

// The untouched sample is the only plan that can be had again.
fn propose(replacement: Replacement) {
  @proposed = replacement
  if studio.plan == samples.tea_shop() { accept() }
}

fn accept() {
  replacement = @proposed.take() else return
  match replacement {
    :bare_table => start_over(samples.cleared(studio.plan))
    :sample => start_over(samples.tea_shop())
    :opened(plan) => {
      mended = naming.with_clear_names(plan)
      start_over(mended)
      announce_new_names(plan, mended)
    }
  }
}

fn download() {
  Files.download(File([json.encode(studio.plan)], "{studio.plan.title}.json"))
}

action open(file: File) {
  queue if running

  text = await Files.read_text(file)
  if json.try_decode<Plan>(text else "") is some(plan) {
    propose(:opened(plan))
  } else {
    notices.show("That file isn't a plan from this page, so nothing has changed.", kind: :error)
  }
}

fn announce_new_names(given: Plan, mended: Plan) {
  items = mended.items.filter((id, item) => item.name != given.items[id].name)
  var new_names = items.map((_, item) => item.name)
  for at, phone in mended.phones {
    if phone.name != given.phones[at].name { new_names.push(phone.name) }
  }

  if new_names.is_empty() { return }
  notices.show(
    "Some names were blank or taken, so there's now {words.listed(new_names)}.",
    kind: :warning,
    duration: 10s,
  )
}

fn start_over(next: Plan) {
  studio.start_from(next)
  notices.show("“{next.title}” is open. Undo brings back the plan before it.")
}
