// Steps that the page tests share. They take the table to be the sample's, which is 55 cm deep.
import json
import test_tabs { BrowserTab, css, open_blank_tab }
import ./rules/plan { Plan }

pub fn open_plan(plan: Plan) -> BrowserTab {
  tab = open_blank_tab()
  tab.store(:local, "plan", json.encode(plan))
  tab.visit("/")
  tab
}

// Turns are given by the numbers that the page shows.
pub fn skipping(take plan: Plan, numbers: [Int]) -> Plan {
  for number in numbers { plan.set_skipped(number - 1, true) }
  plan
}

pub fn saved_plan(tab: BrowserTab) -> Plan {
  json.try_decode<Plan>(tab.stored(:local, "plan") else "") else panic("a plan is saved")
}

pub fn point_on_table(tab: BrowserTab, x: Int, y: Int) {
  tab.point_at(css(".board"), F64(x), F64(550 - y))
}

// Drags from one point of the table to another, in millimeters, and keeps holding.
pub fn hold(tab: BrowserTab, from: (Int, Int), to: (Int, Int)) {
  point_on_table(tab, from.0, from.1)
  tab.pointer_down()
  point_on_table(tab, to.0, to.1)
}

pub fn drag(tab: BrowserTab, from: (Int, Int), to: (Int, Int)) {
  hold(tab, from, to)
  tab.pointer_up()
}

// Where the middle of an item's front edge is drawn, in millimeters.
pub fn drawn_at(tab: BrowserTab, name: Str) -> (Int, Int) {
  body = css("[aria-label=\"{name} on the table\"] .body")
  (left, top) = (number(tab, body, "x"), number(tab, body, "y"))
  (left + number(tab, body, "width") / 2, 550 - top - number(tab, body, "height"))
}

fn number(tab: BrowserTab, target: Str, attribute: Str) -> Int {
  tab.attribute(target, attribute)?.to_int() else panic("{target} has no {attribute}")
}

pub fn headline(tab: BrowserTab) -> Text { tab.texts(css(".verdict h2")).join("") }

pub fn reasons(tab: BrowserTab) -> Text { tab.texts(css(".verdict p")).join("") }

pub fn enter(tab: BrowserTab, field: Str, text: Str) {
  tab.type(field, text)
  tab.press("enter")
}
