// Some edits reach into turns that aren't showing, so the page has to say what they did there.
import json
import random
import test_tabs { BrowserTab, css, open_tab, wait }
import ./helpers { enter, notice_texts, open_file, open_plan, saved_plan }
import ./rules/editing { much_edited }
import ./rules/items { Id }
import ./rules/moves { position }
import ./rules/plan { Plan }
import ./rules/samples { low_riser }
import ./rules/show { Show }

with test_tabs

test "a product that a new size drops from its riser is named" {
  tab = open_tab("/")
  tab.click("Pick Low riser")
  enter(tab, "Depth", "2")
  expect tab.texts(css(".moves li")).has("Put Wild honey at C.")
  expect tab.is_visible("Wild honey went onto or off a riser. Check each turn.")
}

test "a product that has outgrown its riser is named" {
  tab = open_tab("/")
  tab.click("Pick Mooncakes")
  enter(tab, "Width", "21")
  expect tab.texts(css(".moves li")).has("Put Mooncakes at B.")
  expect tab.is_visible("Mooncakes had to move or come off to make room. Check each turn.")
  expect tab.is_visible("Mooncakes went onto or off a riser. Check each turn.")
}

fn pick_in_first_turn(tab: BrowserTab, plan: Plan, id: Id) {
  tab.click("Turn 1: {plan.turns[0].featured.map(it => plan.items[it].name) else "No product"}")
  tab.click("Pick {plan.items[id].name}")
}

// Makes one of the edits that apply to every turn. Returns the item that it was told to move.
fn edit_throughout(tab: BrowserTab, plan: Plan, edit rng: random.Rng) -> Id? {
  ids = plan.stage(0).pieces.keys()
  id = ids[rng.below(ids.size)]
  pick_in_first_turn(tab, plan, id)
  match rng.below(7) {
    0 | 1 => enter(tab, "Width", "{1 + rng.below(45)}")
    2 | 3 => enter(tab, "Depth", "{1 + rng.below(30)}")
    4 => enter(tab, ["Table width", "Table depth"][rng.below(2)], "{30 + rng.below(40)}")
    5 => tab.click("Delete {plan.items[id].name}")
    else => {
      if plan.turns.size > 1 { tab.click("Keep here in every turn") }
      return id
    }
  }

  none
}

test "whatever an edit lifts or drops, in any turn, is named" {
  set_time_limit(720s)
  var rng = random.new(1), changes = 0
  for _ in 0..60 {
    before = much_edited(edit rng)
    if before.stage(0).pieces.is_empty() { continue }
    tab = open_plan(before)
    told_to_move = edit_throughout(tab, before, edit rng)
    (after, notices) = (saved_plan(tab), notice_texts(tab).join(" "))
    for at, turn in after.turns {
      earlier = before.turns.find_where(it => it.id == turn.id) else panic("no turn was added")
      for id, item in after.items {
        was = position(before.stage(earlier), id) else continue
        if id == told_to_move or position(after.stage(at), id)?.elevation == was.elevation {
          continue
        }

        expect notices.contains(item.name)
        changes += 1
      }
    }

    tab.close()
  }

  expect changes > 20
}

test "a riser that's made taller takes its product up with no notice" {
  tab = open_tab("/")
  tab.click("Pick Low riser")
  enter(tab, "Height", "13")
  expect tab.count(css(".toast")) == 0
}

test "an opened file says what didn't fit in it, and isn't compared with the plan before" {
  var plan = samples.tea_shop()
  plan.items[low_riser].size.depth = 20
  plan.table.depth = 470
  tab = open_tab("/")
  open_file(tab, json.encode(plan).bytes)
  expect notice_texts(tab).sorted() == [
    "Tall riser had to move or come off to make room. Check each turn.",
    "“Mid-Autumn tea sale” is open. Undo brings back the plan before it.",
  ]
}

test "a product that's kept in place says in which turns it's at another height" {
  tab = open_tab("/")
  tab.click("Turn 2: Mooncakes")
  tab.press_in("Low riser on the table", "delete")
  tab.click("Turn 1: Jasmine tea")
  tab.click("Pick Wild honey")
  tab.click("Keep here in every turn")
  expect notice_texts(tab)
    == ["Wild honey is on this spot but at another height in turn 2, so it still has to be moved."]
}

test "a thing is said to be here in every turn exactly when no later turn has to move it" {
  set_time_limit(720s)
  var rng = random.new(1), outcomes = Set<Bool>()
  for _ in 0..30 {
    plan = much_edited(edit rng)
    stage = plan.stage(0)

    // The raised products are the likeliest to be at another height.
    id = stage.pieces.keys().max_by(it => stage.elevation(stage.pieces[it])) else continue
    if plan.turns.size == 1 { continue }
    tab = open_plan(plan)
    pick_in_first_turn(tab, plan, id)
    tab.click("Keep here in every turn")
    stays = Show.of(saved_plan(tab)).cues[1..].all(cue => cue.moves.all(move => move.id != id))
    expect tab.is_visible("{plan.items[id].name} is here in every turn.") == stays
    outcomes.add(stays)
    tab.close()
  }

  expect outcomes.size == 2
}

const bad_lens = "Lens has to be from 13 to 120 mm."

test "a notice is shown once at a time, and again after it has gone" {
  tab = open_tab("/")
  for lens in ["5", "6", "500"] { enter(tab, "Lens", lens) }
  enter(tab, "Width", "99")
  expect notice_texts(tab).sorted() == [bad_lens, "Width has to be from 1 to 60 cm."]
  wait(6s)
  expect tab.count(css(".toast")) == 0
  enter(tab, "Lens", "5")
  expect notice_texts(tab) == [bad_lens]
}

test "a notice that's dismissed can come straight back" {
  tab = open_tab("/")
  enter(tab, "Lens", "5")
  tab.click("Dismiss")
  enter(tab, "Lens", "6")
  expect notice_texts(tab) == [bad_lens]
}

test "a notice that's held under the pointer isn't repeated" {
  tab = open_tab("/")
  enter(tab, "Lens", "5")
  tab.hover(css(".toast"))
  wait(20s)
  expect tab.is_visible(bad_lens)
  enter(tab, "Lens", "6")
  expect notice_texts(tab) == [bad_lens]
}
