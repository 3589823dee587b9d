// The plan that's being worked on, and what's picked in it. Every change goes through here, so
// that it's saved and can be undone.
import storage
import extra/undo
import ./notices
import ./rules/footing
import ./rules/items { Id }
import ./rules/naming
import ./rules/plan { Plan }
import ./rules/samples
import ./rules/show { Show }
import ./rules/words

// Undo goes back to the turn in which a change was made, so that it can be seen.
data Step { plan: Plan, turn_id: Int }

live saved =
  storage.slot("plan", samples.tea_shop(), shows_notice: false, on.outside_change: forget_history())

// Whatever was saved, as by an older version of the page, no two things are shown under one name.
live kept = naming.with_clear_names(@saved.value)

var history = undo.History<Step>.new(max_steps: 200)

// The plan as it would be if the drag that's under way ended now.
var draft: Plan? = none
var turn_id = 1
var picked_id: Id? = none

pub live plan = @draft else @kept
pub live show = Show.of(@plan)
pub live turn = @plan.turns.find_where(it => it.id == @turn_id) else 0
pub live cue = @show.cues[@turn]
pub live picked = if @picked_id is some(id) and @plan.items.has(id) { id } else { @cue.featured }
pub live is_previewing = @draft is not none
pub live was_unreadable = @saved.is_unreadable
pub live has_save_failed = @saved.has_failed
pub live can_undo = @history.can_undo()
pub live can_redo = @history.can_redo()

pub fn go_to_turn(id: Int) {
  cancel()
  (@turn_id, @picked_id) = (id, none)
}

pub fn pick(id: Id) { @picked_id = id }

// Shows a change without keeping it. It takes the place of any earlier preview.
pub fn preview(make: fn(edit Plan)) {
  var next = @kept
  make(edit next)
  @draft = next
}

pub fn cancel() { @draft = none }

// Keeps what's being previewed, as one step.
pub fn commit() {
  next = @draft.take() else return
  if next == @kept { return }
  @history.record(current_step())
  @saved.set(next)
}

pub fn change(make: fn(edit Plan)) {
  preview(make)
  commit()
}

// Makes a change that reaches turns which aren't showing, and names whatever it lifts or drops,
// apart from the item that it was told to move.
pub fn change_throughout(make: fn(edit Plan), told_to_move: Id? = none) {
  before = Show.of(@kept)
  change(make)
  ids = footing.lifted_or_dropped(before, @show).keys().filter(id => id != told_to_move)
  announce(ids, "went onto or off a riser")
}

// Changes a size, which can push things aside in any turn.
pub fn remeasure(make: fn(edit Plan)) {
  var disturbed = List<Id>()
  change_throughout(plan => {
    before = copy plan
    make(edit plan)
    disturbed = plan.refit(before)
  })

  announce(disturbed, made_room)
}

// Puts another plan in this one's place. One from a file may have things that don't fit.
pub fn start_from(take next: Plan) {
  disturbed = next.settle()
  change(plan => plan = copy next)
  go_to_turn(next.turns[0].id)
  announce(disturbed, made_room)
}

const made_room = "had to move or come off to make room"

fn announce(ids: [Id], what_happened: Str) {
  if ids.is_empty() { return }
  names = words.listed(ids.map(id => words.name_of(@plan, id)))
  notices.show("{names} {what_happened}. Check each turn.", duration: 10s)
}

pub fn step_back() {
  var step = current_step()
  if @history.undo(edit step) { restore(step) }
}

pub fn step_forward() {
  var step = current_step()
  if @history.redo(edit step) { restore(step) }
}

fn current_step() -> Step { Step { plan: @kept, turn_id: @turn_id } }

fn restore(step: Step) {
  (@draft, @turn_id) = (none, step.turn_id)
  @saved.set(step.plan)
}

// Another tab has saved, and undoing here would erase its work.
fn forget_history() {
  cancel()
  @history.clear()
}
