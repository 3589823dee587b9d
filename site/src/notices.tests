// Some edits reach into turns that aren't showing, so the page has to say what they did there.
import test_tabs { css, open_tab }
import ./helpers { enter }

with test_tabs

test "a product that a new size drops from its riser is named" {
  tab = open_tab("/")
  tab.click("Pick Low riser")
  enter(tab, "Depth", "2")
  expect tab.texts(css(".moves li")).has("Put Wild honey at C.")
  expect tab.is_visible("Wild honey went onto or off a riser. Check each turn.")
}

test "so is one whose riser is pushed out from under it" {
  tab = open_tab("/")
  tab.click("Pick Mooncakes")
  enter(tab, "Width", "21")
  expect tab.texts(css(".moves li")).has("Put Mooncakes at B.")
  expect tab.is_visible("Tall riser had to move or come off to make room. Check each turn.")
  expect tab.is_visible("Mooncakes went onto or off a riser. Check each turn.")
}
