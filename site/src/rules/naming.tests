import ./samples { cakes, tall_riser, tea_shop }

// The sample's first few items, once they've been given these names and told apart.
fn mended(names: [Text]) -> List<Text> {
  var plan = tea_shop()
  for at, name in names { plan.items[at + 1].name = name }
  with_clear_names(plan).items.map((_, item) => item.name)[..names.size]
}

test "a repeated name gets a number that nothing else has" {
  expect mended(["Tea", "Tea", "Tea 2", "Tea"]) == ["Tea", "Tea 3", "Tea 2", "Tea 4"]
  expect mended(["龙井茶", "龙井茶"]) == ["龙井茶", "龙井茶 2"]
}

test "names that differ only in capitals, spacing or how an accent was typed are repeats" {
  expect mended(["Red tea", "red TEA", "Red\ntea "]) == ["Red tea", "red TEA 2", "Red\ntea 3"]
  expect mended(["龙 井", "龙\u{3000}井"]) == ["龙 井", "龙\u{3000}井 2"]
  expect mended(["Ros\u{e9}", "Rose\u{301}", "Rose"]) == ["Ros\u{e9}", "Rose\u{301} 2", "Rose"]
}

test "a character that doesn't show, as pasted text can have, doesn't make a name different" {
  unseen = each("\u{200b}", "\u{200e}", "\u{2060}", "\u{ad}", "\u{fe0f}")
  expect mended(["龙井茶", "龙{unseen}井茶"]) == ["龙井茶", "龙{unseen}井茶 2"]
  expect mended(["Red tea", "Red {unseen} tea"]) == ["Red tea", "Red {unseen} tea 2"]
  expect mended([unseen, "Table{unseen}"]) == ["Unnamed", "Table{unseen} 2"]
}

test "nothing is left blank, or named like the table" {
  expect mended(["", " ", "table"]) == ["Unnamed", "Unnamed 2", "table 2"]
}

test "only names change, and only once" (names: (Text, Text, Text)) {
  var plan = tea_shop()
  plan.items[cakes].name = names.0
  plan.items[tall_riser].name = names.1
  plan.phones[0].name = names.2
  var clear = with_clear_names(plan)
  expect with_clear_names(clear) == clear
  for id, item in plan.items { clear.items[id].name = item.name }
  for at, phone in plan.phones { clear.phones[at].name = phone.name }
  expect clear == plan and clear.items.keys() == plan.items.keys()
}

test "a plan whose names differ is left as it is" {
  expect with_clear_names(tea_shop()) == tea_shop()
}
