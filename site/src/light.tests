import test_tabs { css, open_tab }

with test_tabs

// The shade that's painted last at a point of the table, read back from the paths.
fn shade_at(tab: test_tabs.BrowserTab, x: Int, y: Int) -> Text {
  for shade in ["visible", "shadowed", "overlaid"] {
    path = tab.attribute(css("path.{shade}"), "d") else ""
    for run in path.split('M') {
      (from, some(rest)) = run.cut_text(" {550 - y}H") else continue
      if (from.to_int() else 9999) < x < (rest.cut('v').0.to_int() else 0) { return shade }
    }
  }

  "outside"
}

test "the table is shaded by what the phones show" {
  tab = open_tab("/")
  expect shade_at(tab, 100, 50) == "outside"

  // The comments are on the left, and the price card on the right.
  expect shade_at(tab, 350, 50) == "overlaid" and shade_at(tab, 530, 150) == "overlaid"
  expect shade_at(tab, 520, 260) == "visible" and shade_at(tab, 400, 520) == "shadowed"

  // In the third turn, the brick stands in front of that spot.
  tab.click("Turn 3: Wild honey")
  expect shade_at(tab, 520, 260) == "shadowed"
  expect tab.is_visible("Visible on all chosen phones: 10%")
}
