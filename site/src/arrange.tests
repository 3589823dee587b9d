import test_tabs { BrowserTab, css, open_tab, wait }
import ./helpers { drawn_at, enter, notice_texts, open_plan, saved_plan, skipping }
import ./rules/samples { brick, cakes, honey, low_riser, tall_riser }

with test_tabs

// Returns what the page says, and waits for that to go.
fn arrange(tab: BrowserTab) -> ignorable List<Text> {
  tab.click("Arrange the show")
  said = notice_texts(tab)
  wait(16s)
  said
}

// Where each turn's product is drawn in that turn.
fn featured_at(tab: BrowserTab) -> List<(Int, Int)> {
  var places = List<(Int, Int)>()
  for index, name in tab.texts(css(".turn b")) {
    tab.click("Turn {index + 1}: {name}")
    places.push(drawn_at(tab, name))
  }

  places
}

fn with_lens(lens: Str) -> BrowserTab {
  tab = open_tab("/")
  enter(tab, "Lens", lens)
  tab
}

test "the sample is arranged on eight marks, with two moves between turns" {
  tab = open_tab("/")
  expect arrange(tab) == ["4 of 4 turns pass."]
  expect featured_at(tab) == [(400, 250), (400, 250), (400, 270), (400, 250)]
  expect tab.texts(css(".turn .badge")) == ["Passes", "Passes", "Passes", "Passes"]
  expect tab.texts(css(".turn small")) == ["6 moves", "2 moves", "2 moves", "2 moves"]
  tab.click("Run sheet")
  expect tab.count(css("tbody tr")) == 8 and tab.count(css(".lift")) == 0
}

test "arranging again changes nothing, and one Undo gives the sample back" {
  tab = open_tab("/")
  arrange(tab)
  once = saved_plan(tab)
  expect arrange(tab) == ["4 of 4 turns pass."] and saved_plan(tab) == once
  tab.click("Undo")
  expect saved_plan(tab) == samples.tea_shop() and tab.is_disabled("Undo")
}

test "an earlier turn's mark is shared wherever it's safe, and nothing moves until it's asked" {
  var plan = samples.tea_shop()
  plan.move_turn(3, 0)
  tab = open_plan(plan)
  arrange(tab)
  enter(tab, "Room to spare", "3")
  expect featured_at(tab) == [(400, 270), (400, 250), (400, 270), (400, 270)]
  arrange(tab)
  expect featured_at(tab) == [(400, 350), (400, 350), (400, 350), (400, 350)]
}

test "pinned products keep their positions, even where one hides the other" {
  tab = open_tab("/")
  for name in ["Wild honey", "Pu'er brick"] {
    tab.click("Pick {name}")
    tab.click("Pinned")
  }

  tab.reload()
  expect arrange(tab) == ["3 of 4 turns pass. Turn 3 fails."]
  expect featured_at(tab) == [(400, 250), (400, 250), (600, 320), (400, 380)]
  for index, turn in saved_plan(tab).turns {
    for id in [honey, brick, tall_riser, low_riser] {
      expect turn.spots[id] == samples.tea_shop().turns[index].spots[id]
    }
  }

  tab.click("Turn 3: Wild honey")
  expect tab.is_visible("Its label is behind Pu'er brick.")
}

test "with no safe spot, a product takes one that passes, and its turn is named as tight" {
  tab = with_lens("77")
  expect arrange(tab) == ["4 of 4 turns pass. Turns 2 and 4 are tight."]
  expect featured_at(tab) == [(400, 350), (410, 350), (400, 350), (440, 390)]
  tab.click("Run sheet")
  expect tab.texts(css(".tally")) == ["Every turn passes."]
}

test "a product that can't pass stays at home in its own turn" {
  tab = with_lens("120")
  expect arrange(tab) == ["0 of 4 turns pass. Turns 1, 2, 3 and 4 fail."]
  expect tab.texts(css(".turn small")) == ["6 moves", "0 moves", "0 moves", "0 moves"]
}

test "with no room out of the picture, products wait off the table" {
  tab = with_lens("13")
  expect arrange(tab)
    == ["4 of 4 turns pass. Jasmine tea, Mooncakes, Wild honey and Pu'er brick wait off the table."]
  names = tab.texts(css(".turn b"))
  for turn in 1..4 {
    tab.click("Turn {turn + 1}: {names[turn]}")
    [first, second] = tab.texts(css(".moves li")) else panic("there are two moves")
    expect first == "Take {names[turn - 1]} off the table."
    expect second.starts_with("Put {names[turn]} at ")
  }
}

test "a pinned product that's off the table isn't said to be waiting" {
  var plan = samples.tea_shop()
  plan.camera.lens = 13
  for id in [cakes, honey, brick] { plan.items[id].is_pinned = true }
  expect arrange(open_plan(plan))
    == ["3 of 4 turns pass. Turn 3 fails. Jasmine tea waits off the table."]
}

test "the notice counts and names only the turns that aren't skipped" {
  (lens, skipped, said) = each<(Int, List<Int>, Str)>(
    (77, [2], "3 of 3 turns pass. Turn 4 is tight."),
    (120, [1, 3], "0 of 2 turns pass. Turns 2 and 4 fail."),
    (
      13,
      [2, 3, 4],
      "1 of 1 turn passes. Mooncakes, Wild honey and Pu'er brick wait off the table.",
    ),
    (13, [1, 2, 3, 4], "Every turn is skipped."),
  )
  var plan = skipping(samples.tea_shop(), skipped)
  plan.camera.lens = lens
  expect arrange(open_plan(plan)) == [said]
}

test "arranging needs a chosen phone" {
  var plan = samples.tea_shop()
  for edit phone in plan.phones { phone.is_chosen = false }
  expect open_plan(plan).is_disabled("Arrange the show")
}
