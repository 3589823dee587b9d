// Steps that the page tests share. They take the table to be the sample's, which is 55 cm deep.
import json
import test_tabs { BrowserTab, css, open_blank_tab, open_tab }
import ./rules/plan { Plan }

pub fn open_plan(plan: Plan) -> BrowserTab { open_stored(json.encode(plan)) }

// Opens the page with this text as its saved plan, which may be an older or a damaged one.
pub fn open_stored(text: Str) -> BrowserTab {
  tab = open_blank_tab()
  restart_with(tab, text)
  tab
}

pub fn restart_with(tab: BrowserTab, stored: Str) {
  tab.store(:local, "plan", stored)
  tab.visit("/")
}

// Opens the sample. Measuring something moves the test from the simulated browser to Chromium.
pub fn open_in_chromium() -> BrowserTab {
  tab = open_tab("/")
  _ = tab.bounding_box("Undo")
  tab
}

// Chooses a file for the Open button.
pub fn open_file(tab: BrowserTab, body: [u8]) {
  tab.add_file("plan.json", "application/json", body)
  tab.type(css("header input[type=file]"), "plan.json")
}

pub const bare_table_choice = "A bare table, with this camera and these phones"
pub const sample_choice = "The sample tea sale"

pub fn choose_new(tab: BrowserTab, choice: Str) {
  tab.click("New")
  tab.click(choice)
}

// Turns are given by the numbers that the page shows.
pub fn skipping(take plan: Plan, numbers: [Int]) -> Plan {
  for number in numbers { plan.set_skipped(number - 1, true) }
  plan
}

pub fn saved_plan(tab: BrowserTab) -> Plan {
  json.try_decode<Plan>(tab.stored(:local, "plan") else "") else panic("a plan is saved")
}

pub fn point_on_table(tab: BrowserTab, x: Int, y: Int) {
  tab.point_at(css(".board"), F64(x), F64(550 - y))
}

// Drags from one point of the table to another, in millimeters, and doesn't let go.
pub fn begin_drag(tab: BrowserTab, from: (Int, Int), to: (Int, Int)) {
  point_on_table(tab, from.0, from.1)
  tab.pointer_down()
  point_on_table(tab, to.0, to.1)
}

pub fn drag(tab: BrowserTab, from: (Int, Int), to: (Int, Int)) {
  begin_drag(tab, from, to)
  tab.pointer_up()
}

// Where the middle of an item's front edge is drawn, in millimeters.
pub fn drawn_at(tab: BrowserTab, name: Str) -> (Int, Int) {
  body = css("[aria-label=\"{name} on the table\"] .body")
  (left, top) = (number(tab, body, "x"), number(tab, body, "y"))
  (left + number(tab, body, "width") / 2, 550 - top - number(tab, body, "height"))
}

fn number(tab: BrowserTab, target: Str, attribute: Str) -> Int {
  tab.attribute(target, attribute)?.to_int() else panic("{target} has no {attribute}")
}

pub fn headline(tab: BrowserTab) -> Text { tab.texts(css(".verdict h2")).join("") }

pub fn reasons(tab: BrowserTab) -> Text { tab.texts(css(".verdict p")).join("") }

pub fn notice_texts(tab: BrowserTab) -> List<Text> { tab.texts(css(".toast > span")) }

// The labels of the screen's fields for measurements and names.
pub fn field_labels(tab: BrowserTab) -> List<Text> {
  tab.texts(css(".measure > span:first-child, .name-field > span"))
}

// Something else to type in a field that shows this measurement or name.
pub fn another(value: Str) -> Text {
  value.to_float().map(number => "{number + 1.0}") else "Oolong"
}

pub fn enter(tab: BrowserTab, field: Str, text: Str) {
  tab.type(field, text)
  tab.press("enter")
}
