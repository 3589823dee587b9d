import test_tabs { BrowserTab, css, open_blank_tab }
import ./helpers { drawn_at }

with test_tabs

fn open_tablet(browser: Str = "tablet") -> BrowserTab {
  tab = open_blank_tab(browser)
  tab.add_touch_screen()
  tab.resize(1400, 1000)
  tab.visit("/")
  tab
}

test "a measurement that's half typed is kept when a finger drags another product" {
  tab = open_tablet()
  tab.type("Width", "12")
  tab.finger_down(css(".board"), 190, 150)
  tab.finger_move(css(".board"), 140, 150)
  tab.finger_up()
  expect tab.value("Width") == "11" and drawn_at(tab, "Pu'er brick") == (140, 380)
  tab.click("Pick Jasmine tea")
  expect tab.value("Width") == "12"
}
