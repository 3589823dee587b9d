// A crew that has only the printed sheet and the things themselves. It shares no code with the
// rules: it measures out the marks, finds things by name, and does what each sentence says.
import ./items { Item }
import ./plan { Plan }

// A row of the table of tape marks, in millimeters.
pub data Tape { letter: Text, surface: Text, from_left: Int, from_front: Int }

// Where the middle of a thing's bottom front edge is.
data Place { x: Int, y: Int, z: Int }

type Crew { things: List<Item>, tapes: List<Tape>, table: Map<Text, Place> = Map() }

// `lists` has the sentences that lead into each turn.
pub fn follow_sheet(plan: Plan, tapes: List<Tape>, lists: [List<Text>]) {
  var crew = Crew { things: plan.items.values(), tapes }
  expect lists.size == plan.turns.size
  for turn, sentences in lists {
    before = copy crew
    var told = List<Text>()
    for sentence in sentences { told.push(crew.obey(sentence, before)) }

    for id, item in plan.items {
      place = crew.table.get(item.name)
      expect place.map(it => (it.x, it.y)) == plan.turns[turn].spots.get(id).map(it => (it.x, it.y))
      if place is some(it) { expect it.z == crew.height_under(item.name) }
      has_moved = place != before.table.get(item.name)
      expect told.count(name => name == item.name) == if has_moved { 1 } else { 0 }
    }
  }
}

// Returns the name of the thing that the sentence is about.
fn Crew.obey(edit self, sentence: Str, before: Crew) -> Text {
  (order, warning) = sentence.cut_text(" Leave ")
  left_alone = (warning?.strip_suffix(" in place.") else "").replace(" and ", ", ")
  staying: List<Text> = left_alone.split_text(", ").list().map(name => "{name}")
  words = order.strip_suffix(".") else panic("a sentence ends with a period")

  if words.strip_prefix("Take ")?.strip_suffix(" off the table") is some(name) {
    for carried in before.load(name, staying) { _ = @table.swap_remove(carried) }
    expect before.table.has(name)
    _ = @table.swap_remove(name)
    return name
  }

  if words.cut_text(" rides along on ") is (name, some(riser)) {
    expect before.is_over(name, riser) and @is_over(name, riser)
    return name
  }

  if words.strip_prefix("Put ")?.cut_text(" at ") is some((name, some(destination))) {
    expect not before.table.has(name)
    @table[name] = @find(destination)
    return name
  }

  (name, route) =
    (words.strip_prefix("Move ") else panic("{sentence} isn't an order")).cut_text(" from ")
  (from, some(destination)) = (route else "").cut_text(" to ") else panic("{sentence} has no route")
  expect before.table.get(name) == before.measure_out(from)
  to = @find(destination)
  for carried in before.load(name, staying).filter(it => @table.has(it)) {
    (dx, dy) = (to.x - @table[name].x, to.y - @table[name].y)
    @table[carried].x += dx
    @table[carried].y += dy
  }

  @table[name] = to
  name
}

// What goes along with a riser that's picked up, unless the crew is told to leave it.
fn Crew.load(self, riser: Str, staying: [Text]) -> List<Text> {
  @table.keys().filter(name => @is_over(name, riser) and not staying.has(name))
}

// A destination is "B" or "B on Tall riser".
fn Crew.find(self, destination: Str) -> Place {
  (letter, riser) = destination.cut_text(" on ")
  expect @tape(letter).surface == (riser else "Table")
  @measure_out(letter)
}

fn Crew.measure_out(self, letter: Str) -> Place {
  tape = @tape(letter)
  if tape.surface == "Table" { return Place { x: tape.from_left, y: tape.from_front, z: 0 } }
  size = @thing(tape.surface).size
  riser = @table.get(tape.surface) else panic("{tape.surface} isn't on the table yet")
  Place {
    x: riser.x - size.width / 2 + tape.from_left,
    y: riser.y + tape.from_front,
    z: size.height,
  }
}

fn Crew.tape(self, letter: Str) -> Tape {
  [only] = @tapes.filter(tape => tape.letter == letter) else panic("{letter} isn't one mark")
  only
}

fn Crew.thing(self, name: Str) -> Item {
  [only] = @things.filter(thing => thing.name == name) else panic("{name} isn't one thing")
  only
}

fn Crew.height_under(self, name: Str) -> Int {
  @things.first_where(riser => @is_over(name, riser.name))?.size.height else 0
}

// Whether the middle of a product is over a riser.
fn Crew.is_over(self, name: Str, riser: Str) -> Bool {
  (product, base) = (@thing(name), @thing(riser))
  if product.kind is :riser or base.kind is not :riser { return false }
  upper = @table.get(name) else return false
  lower = @table.get(riser) else return false
  2 * (upper.x - lower.x).abs() < base.size.width
    and lower.y < upper.y + product.size.depth / 2 < lower.y + base.size.depth
}
