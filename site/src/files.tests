import json
import test_tabs { BrowserTab, css, open_tab }
import ./helpers {
  bare_table_choice, choose_new, drawn_at, enter, headline, open_file, open_plan, open_stored,
  sample_choice, saved_plan,
}
import ./rules/plan { Plan }
import ./rules/samples { brick, low_riser, tall_riser, tea }

with test_tabs

test "a show can be built from a bare table" {
  tab = open_tab("/")
  enter(tab, "Lens", "24")
  choose_new(tab, bare_table_choice)
  tab.click("Replace")
  expect headline(tab) == "Nothing is featured yet" and tab.value("Lens") == "24"
  expect tab.is_disabled("Add a turn")
  tab.click("Run sheet")
  expect tab.is_visible("Nothing is on the table yet.")
  tab.click("Table")
  tab.click("Add a riser")
  tab.click("Add a product")
  expect headline(tab) == "Product 1 passes"
  expect tab.texts(css(".moves li")) == ["Put Riser 1 at A.", "Put Product 1 at B on Riser 1."]
  tab.click("Run sheet")
  expect tab.is_visible("Every turn passes.")
}

test "a plan that's downloaded opens in another browser, where Undo takes it back" {
  tab = open_tab("/")
  enter(tab, "From left", "50")
  tab.click("Download")
  file = tab.downloads()[0]
  expect file.name == "Mid-Autumn tea sale.json"

  other = open_tab("/", browser: "studio")
  open_file(other, file.body)
  expect drawn_at(other, "Jasmine tea") == (500, 110)
  other.click("Undo")
  expect drawn_at(other, "Jasmine tea") == (330, 110)
}

test "a file that isn't a plan changes nothing" {
  tab = open_tab("/")
  open_file(tab, `{"title": "Shopping"}`.bytes)
  expect tab.is_visible("That file isn't a plan from this page, so nothing has changed.")
  expect tab.is_disabled("Undo")
}

test "the page opens on the sample if what was saved is damaged" {
  tab = open_stored(json.encode(samples.bare_table()).replace(`"lens":26`, `"lens":0`))
  expect headline(tab) == "Jasmine tea doesn't pass"
  expect tab.is_visible("The plan that was saved here couldn't be read, so this is the sample.")
}

test "work goes on when the browser's storage is full, with a warning" {
  tab = open_tab("/")
  tab.set_storage_full(true)
  enter(tab, "From left", "50")
  enter(tab, "From front", "5")
  expect drawn_at(tab, "Jasmine tea") == (500, 50)
  expect tab.is_visible("This browser couldn't save your changes. Download the plan to keep them.")
}

// The sample, with two products called Tea, a riser called Table and two phones called Tall.
fn muddled() -> Plan {
  var plan = samples.tea_shop()
  plan.items[tea].name = "Tea"
  plan.items[brick].name = "Tea"
  plan.items[tall_riser].name = "Table"
  plan.phones[1].name = "Tall"
  plan
}

const clear_moves: List<Text> = [
  "Put Table 2 at E.",
  "Put Low riser at F.",
  "Put Tea at A.",
  "Put Mooncakes at B on Table 2.",
  "Put Wild honey at C on Low riser.",
  "Put Tea 2 at D.",
]

test "things that share a name in an opened file are numbered, and the page says so" {
  tab = open_tab("/")
  open_file(tab, json.encode(muddled()).bytes)
  expect tab.texts(css(".moves li")) == clear_moves
  expect tab.texts(css("figcaption b")) == ["Tall", "Tall 2", "Foldable"]
  expect tab.is_visible("Some names were blank or taken, so there's now Tea 2, Table 2 and Tall 2.")
  tab.click("Undo")
  expect headline(tab) == "Jasmine tea doesn't pass" and tab.is_disabled("Undo")
}

test "a plan that was already saved with shared names is kept, and its numbers stay put" {
  tab = open_plan(muddled())
  expect tab.texts(css(".moves li")) == clear_moves and tab.is_disabled("Undo")
  tab.click("Delete Tea")
  tab.reload()
  expect drawn_at(tab, "Tea 2") == (190, 380)
}

test "New and Open ask before they replace a plan, unless it's the untouched sample" {
  tab = open_tab("/")
  choose_new(tab, bare_table_choice)
  expect headline(tab) == "Nothing is featured yet" and tab.count(css("dialog")) == 0
  tab.click("Undo")
  enter(tab, "Lens", "30")
  tab.reload()
  choose_new(tab, bare_table_choice)
  expect tab.texts(css("dialog h2")) == ["Replace “Mid-Autumn tea sale”?"]
  expect tab.texts(css("dialog button")) == ["Download and replace", "Replace", "Cancel"]
  tab.click("Cancel")
  expect tab.count(css(".item")) == 6 and tab.value("Lens") == "30" and tab.is_disabled("Undo")

  choose_new(tab, bare_table_choice)
  tab.click("Download and replace")
  [file] = tab.downloads() else panic("one file was downloaded")
  kept = json.try_decode<Plan>(file.text()) else panic("it's a plan")
  expect kept.camera.lens == 30 and kept.items.size == 6
  expect headline(tab) == "Nothing is featured yet" and tab.count(css(".item")) == 0
  open_file(tab, file.body)
  expect tab.texts(css("dialog h2")) == ["Replace “Untitled stream”?"]
}

// The sample, with the least of changes to one of its parts.
fn touched(part: Int) -> Plan {
  var plan = samples.tea_shop()
  match part {
    0 => plan.title = "Double Eleven"
    1 => plan.table.width += 1
    2 => plan.camera.tilt += 1
    3 => plan.phones[3].overlays[0].area.left += 1
    4 => plan.items[low_riser].color = :plum
    else => plan.turns[3].spots[tea].x += 1
  }

  plan
}

test "however a plan is replaced, any work in it is only given up by choice" {
  set_time_limit(360s)
  way = each(bare_table_choice, sample_choice, "Open")
  for part in 0..6 {
    plan = touched(part)
    tab = open_plan(plan)
    for answer in ["Cancel", "Escape", "Replace", "Download and replace"] {
      if way == "Open" {
        open_file(tab, json.encode(samples.bare_table()).bytes)
      } else {
        choose_new(tab, way)
      }

      expect saved_plan(tab) == plan and tab.has_text(css("dialog"), plan.title)
      if answer == "Escape" { tab.press("escape") } else { tab.click(answer) }
      expect tab.count(css("dialog")) == 0

      // The browser still lists a download for each earlier part.
      files = tab.downloads()[part..].map(file => json.try_decode<Plan>(file.text()))
      expect files == if answer == "Download and replace" { [some(plan)] } else { [] }
      if answer == "Replace" or answer == "Download and replace" {
        expect saved_plan(tab) != plan
        tab.click("Undo")
      }

      expect saved_plan(tab) == plan and tab.is_disabled("Undo")
    }

    tab.close()
  }
}

test "a file that's refused asks nothing, and one that's canceled says nothing of its names" {
  tab = open_plan(touched(0))
  open_file(tab, json.encode(muddled()).bytes)
  tab.click("Cancel")
  expect tab.count(css(".toast")) == 0
  open_file(tab, `{"title": "Shopping"}`.bytes)
  expect tab.is_visible("That file isn't a plan from this page, so nothing has changed.")
  expect tab.count(css("dialog")) == 0 and saved_plan(tab) == touched(0)
}

test "the question is about the plan as it now is, if another tab changes that meanwhile" {
  tab = open_plan(touched(0))
  choose_new(tab, bare_table_choice)
  other = open_tab("/")
  enter(other, "Lens", "30")
  tab.click("Download and replace")
  expect json.try_decode<Plan>(tab.downloads()[0].text())?.camera.lens == 30
  expect tab.value("Lens") == "30" and tab.count(css(".item")) == 0
}

test "the question fits a phone, even with a long title" {
  tab = open_plan(Plan { ..samples.tea_shop(), title: "W".repeat(40) })
  tab.resize(360, 740)
  choose_new(tab, bare_table_choice)
  expect tab.is_focused("Cancel") and not tab.overflows_horizontally(css("dialog"))
  expect tab.bounding_boxes(css("dialog button")).all(it => 0.0 < it.x < 360.0 - it.width)
}
