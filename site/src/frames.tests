import test_tabs { BrowserTab, css, open_tab }
import ./helpers { drag }
import ./rules/camera { Camera, Shape }
import ./rules/helpers as model { photograph }

with test_tabs

fn is_painted_over(tab: BrowserTab, near: Str, far: Str) -> Bool {
  tab.count(css("figure:nth-child(1) [data-item=\"{far}\"] ~ [data-item=\"{near}\"]")) == 1
}

test "each phone draws the label where a plain camera would, lifted by its riser" {
  tab = open_tab("/")
  tab.click("Turn 2: Mooncakes")
  camera = Camera { height: 360, distance: 400, tilt: 20, lens: 26 }

  // The label is 120 by 60 mm, and starts 30 mm up a box that's on a riser of 120.
  corners = [(340.0, 150.0), (460.0, 150.0), (460.0, 210.0), (340.0, 210.0)]
  for index, (width, height) in [(393, 852), (375, 667), (600, 900)] {
    points = tab.attribute(css("figure:nth-child({index + 1}) .featured"), "points") else ""
    drawn = points.replace(" ", ",").split(',').list().filter_map(number => number.to_float())
    expect drawn.size == 8
    for at, (x, z) in corners {
      wanted = photograph(camera, Shape { width, height }, x, 380.0, z) else panic("it's in front")
      expect drawn[2 * at].is_near(wanted.0, 1.0) and drawn[2 * at + 1].is_near(wanted.1, 1.0)
    }
  }
}

test "whichever product is nearer is painted over the other" {
  tab = open_tab("/")
  expect is_painted_over(tab, "Jasmine tea", "Pu'er brick")
  expect is_painted_over(tab, "Mooncakes", "Tall riser")
  drag(tab, (190, 400), (300, 40))
  expect is_painted_over(tab, "Pu'er brick", "Jasmine tea")
}

test "an overlay is drawn over the area that's checked, on a screen of the right shape" {
  tab = open_tab("/")
  screen = tab.bounding_box(css("figure:nth-child(2) .handset"))
  comments = tab.bounding_box(css("figure:nth-child(2) .overlay-comments"))
  expect (screen.width / screen.height).is_near(375.0 / 667.0, 0.003)
  expect ((comments.x - screen.x) / screen.width).is_near(0.025, 0.003)
  expect ((comments.y - screen.y) / screen.height).is_near(0.624, 0.003)
  expect (comments.width / screen.width).is_near(0.591, 0.003)
  expect (comments.height / screen.height).is_near(0.274, 0.003)
}
