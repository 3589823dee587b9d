// What's removed makes way for the next thing, which the rest of a double click mustn't take too.
import json
import test_tabs { BrowserTab, css, open_blank_tab, role, wait }
import ./helpers { restart_with, saved_plan }
import ./rules/plan { Plan }
import ./rules/samples

with test_tabs

fn start(tab: BrowserTab, screen: Str) {
  restart_with(tab, json.encode(samples.tea_shop()))
  tab.click(role(:tab, screen))
}

// The second tap is on the same point of the window, whatever has come there.
fn double_tap(tab: BrowserTab, target: Str) {
  tab.hover(target)
  box = tab.bounding_box(target)
  for _ in 0..2 {
    page = tab.bounding_box(css("html"))
    tab.finger_down(
      css("html"),
      box.x + box.width / 2.0 - page.x,
      box.y + box.height / 2.0 - page.y,
    )
    tab.finger_up()
    wait(150ms)
  }
}

// `screen` gives each control as "[Name]", or as "[Name, on]".
fn buttons(tab: BrowserTab) -> List<Text> {
  shown = tab.screen()
  shown.split('[')
    .list()[1..]
    .map(part => role(:button, part.cut(']').0.replace(", on", "")))
    .filter(target => tab.count(target) == 1)
}

fn things_in(plan: Plan) -> Int {
  plan.items.size
    + plan.phones.sum(phone => 1 + phone.overlays.size)
    + plan.turns.sum(turn => 1 + turn.spots.size)
}

test "a double click or tap on any button that removes something does what one click does" {
  set_time_limit(600s)
  (screen, expected) = each(("Table", 3), ("Phones", 6))
  tab = open_blank_tab()
  tab.add_touch_screen()
  start(tab, screen)

  var removers = 0
  for button in buttons(tab) {
    start(tab, screen)
    tab.click(button)
    once = saved_plan(tab)
    if things_in(once) >= things_in(samples.tea_shop()) { continue }

    removers += 1
    for width in [390, 1400] {
      tab.resize(width, 800)
      for is_finger in [false, true] {
        start(tab, screen)
        if is_finger { double_tap(tab, button) } else { tab.double_click(button) }
        expect things_in(saved_plan(tab)) == things_in(once) and saved_plan(tab) == once
      }
    }
  }

  expect removers == expected
}
