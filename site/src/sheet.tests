import random
import test_tabs { css, open_tab }
import ./helpers { enter, open_plan, skipping }
import ./rules/crew { Tape, follow_sheet }
import ./rules/editing { much_edited, with_some_skips }
import ./rules/samples
import ./rules/stage { Spot }

with test_tabs

test "the sheet gives the camera's setup, and each mark's measurements" {
  tab = open_tab("/")
  enter(tab, "From left", "33.5")
  tab.click("Run sheet")
  expect tab.texts(css(".setup dd")) == ["80 × 55 cm", "36 cm", "40 cm", "20°", "26 mm", "1 cm"]
  expect tab.texts(css("tbody td")).chunks(5).map(row => row.join(" | ")) == [
    "A | Table | 33.5 | 11 | Jasmine tea",
    "B | Tall riser | 10 | 3 | Mooncakes and Pu'er brick",
    "C | Low riser | 9 | 2 | Wild honey",
    "D | Table | 19 | 38 | Pu'er brick",
    "E | Table | 40 | 35 | Tall riser",
    "F | Table | 60 | 30 | Low riser",
    "G | Table | 17 | 25 | Jasmine tea",
    "H | Table | 53 | 18 | Pu'er brick",
  ]
  expect tab.texts(css(".tags span"))[..4]
    == ["Table", "→ 33.5 ↑ 11 cm", "Tall riser", "→ 10 ↑ 3 cm"]

  // The map leaves out the marks that are on risers.
  expect tab.texts(css(".mark-map .tape text")) == ["A", "D", "E", "F", "G", "H"]
  expect tab.count(css(`.mark-map .tape[transform^="translate(335 440)"]`)) == 1
}

test "the sheet has every turn's moves, and shows a failing turn on a phone where it fails" {
  tab = open_tab("/")
  tab.click("Run sheet")
  expect tab.texts(css(".tally")) == ["2 of 4 turns pass. Look again at turns 1 and 3."]
  expect tab.texts(css(`[aria-label="Turn 3"] li`)) == ["Move Pu'er brick from D to H."]
  expect tab.texts(css(`[aria-label="Turn 4"] .tape text`)) == ["G", "C", "B", "E", "F"]
  expect tab.count(css(".turn-card li")) == 10
  expect tab.count(css(`[aria-label="Turn 3"] [data-item="Mooncakes"]`)) == 1
  expect tab.count(css(`[aria-label="Turn 4"] [data-item="Mooncakes"]`)) == 0
  expect tab.texts(css(".turn-card figcaption")) == ["Classic", "Tall", "Tall", "Tall"]
}

test "the sheet leaves out a skipped turn's card and its verdict, but not its marks" {
  tab = open_plan(skipping(samples.tea_shop(), [1, 3]))
  tab.click("Run sheet")
  expect tab.texts(css(".tally, .skips"))
    == ["Every turn passes.", "Skipped: turn 1, Jasmine tea; turn 3, Wild honey."]
  expect tab.texts(css(".turn-card h3")) == ["2. Mooncakes Passes", "4. Pu'er brick Passes"]
  expect tab.count(css(`[aria-label="Turn 2"] li`)) == 6
  expect tab.texts(css(`[aria-label="Turn 4"] li`))
    == ["Take Mooncakes off the table.", "Move Pu'er brick from D to B on Tall riser."]

  // Only turn 1 uses A, and only turn 3 uses H.
  expect tab.texts(css(".tags b")) == ["A", "B", "C", "D", "E", "F", "G", "H"]
}

test "with every turn skipped, the sheet says so and has only the marks" {
  tab = open_plan(skipping(samples.tea_shop(), [1, 2, 3, 4]))
  tab.click("Run sheet")
  expect tab.texts(css(".tally, .skips")) == [
    "Every turn is skipped.",
    "Skipped: turn 1, Jasmine tea; turn 2, Mooncakes; turn 3, Wild honey; turn 4, Pu'er brick.",
  ]
  expect not tab.is_visible("Turns and moves") and tab.count(css(".turn-card")) == 0
  expect tab.count(css("tbody tr")) == 8
}

test "the printout has the sheet and none of the controls" {
  tab = open_tab("/")
  tab.click("Run sheet")
  enter(tab, "Title", "Double Eleven")
  expect tab.is_visible("Print") and tab.is_visible("Undo")
  tab.set_printing(true)
  expect tab.texts(css(".title")) == ["Double Eleven"] and tab.count(css("tbody tr")) == 8
  expect not tab.is_visible("Print") and not tab.is_visible("Undo")
}

test "a long list of marks is printed whole" {
  set_time_limit(120s)
  var plan = samples.bare_table()
  for index in 0..120 {
    id = plan.add_item(0, samples.product("Sachet {index}", :rose, 20, 20, 30))
    expect plan.put(0, id, Spot { x: 20 + index % 20 * 30, y: index / 20 * 30 })
  }

  tab = open_plan(plan)
  tab.click("Run sheet")
  tab.set_printing(true)
  expect tab.count(css("tbody tr")) == 120 and tab.is_visible(css("td", text: "DP"))
}

fn millimeters(centimeters: Str) -> Int {
  ((centimeters.to_float() else panic("it's a number")) * 10.0).round().to_int_clamped()
}

test "a crew can set every turn of a much edited plan from the printed sheet alone" {
  set_time_limit(120s)
  var rng = random.new(each(0..5))
  whole = much_edited(edit rng)
  plan = each(whole, with_some_skips(whole, edit rng))
  tab = open_plan(plan)
  tab.click("Run sheet")
  tapes = tab.texts(css("tbody td")).chunks(5).map(row => Tape {
    letter: row[0],
    surface: row[1],
    from_left: millimeters(row[2]),
    from_front: millimeters(row[3]),
  })

  lists = List.filled_by(
    plan.turns.size,
    turn => tab.texts(css("[aria-label=\"Turn {turn + 1}\"] :is(.lift, li)")),
  )
  expect not tapes.is_empty()
  follow_sheet(plan, tapes, lists)
}
