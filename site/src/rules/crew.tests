// A crew that has only the printed sheet and the things themselves. It shares no code with the
// rules: it measures out the marks, finds things by name, and does what each sentence says.
import ./items { Item }
import ./plan { Plan }

// A row of the table of tape marks, in millimeters.
pub data Tape { letter: Text, surface: Text, from_left: Int, from_front: Int }

// Where the middle of a thing's bottom front edge is.
data Place { x: Int, y: Int, z: Int }

type Deed = take_off | ride(riser: Text) | put(to: Text) | move(from: Text, to: Text)

// A product that's to be lifted in place until a riser is under it.
data Hold { name: Text, until: Text }

// A numbered line. `staying` has the products that it says to leave in place.
data Line { name: Text, deed: Deed, staying: List<Text>, holds: List<Hold> }

// A thing that's lifted keeps its old place in `table`, but is in nothing's way. `told` has every
// product that this turn's list says to leave or to hold.
type Crew {
  things: List<Item>,
  tapes: List<Tape>,
  table: Map<Text, Place> = Map(),
  lifted: List<Text> = [],
  held: List<Hold> = [],
  told: List<Text> = [],
  to_do: List<Line> = [],
}

// `lists` has the sentences that lead into each turn, with any that's above the numbered ones. The
// crew is told nothing for a skipped turn, and leaves the table as it is.
pub fn follow_sheet(plan: Plan, tapes: List<Tape>, lists: [List<Text>]) {
  var crew = Crew { things: plan.items.values(), tapes }
  expect lists.size == plan.turns.size
  for turn, sentences in lists {
    if plan.turns[turn].is_skipped {
      expect sentences.is_empty()
      continue
    }

    (opening, first_holds) = split_holds(sentences.first() else "")
    lifted = names_in(opening.strip_prefix("First lift ")?.strip_suffix(" clear."))
    lines = sentences[min(lifted.size, 1)..].map(sentence => read_line(sentence))
    holds = if lifted.is_empty() { [] } else { first_holds }
    crew.to_do = lines
    crew.told = lines.flat_map(line => line.staying)
      + (holds + lines.flat_map(line => line.holds)).map(hold => hold.name)
    expect crew.told.all(name => crew.told.count(it => it == name) == 1 and not crew.is_due(name))
    before = copy crew
    expect lifted.all(name => lines.count(line => line.name == name) == 1)
    expect not can_lift_fewer(before, lifted)
    expect crew.lift(lifted)
    crew.hold(holds)
    for line in lines {
      expect line.staying.all(name => crew.is_standing_on(name, line.name))
      expect crew.obey(line, before)
      expect line.staying.all(name => crew.is_standing_on(name, line.name))
      crew.hold(line.holds)
    }

    expect crew.held.is_empty()

    for id, item in plan.items {
      place = crew.table.get(item.name)
      expect place.map(it => (it.x, it.y)) == plan.turns[turn].spots.get(id).map(it => (it.x, it.y))
      if place is some(it) { expect it.z == crew.height_under(item.name) }
      has_moved = place != before.table.get(item.name)
      expect lines.count(line => line.name == item.name) == if has_moved { 1 } else { 0 }
    }
  }
}

fn names_in(list: Str?) -> List<Text> {
  names = (list else return []).replace(" and ", ", ")
  names.split_text(", ").list().map(name => "{name}")
}

// A line's holds are at its end, with a sentence for each product.
fn split_holds(line: Str) -> (Text, List<Hold>) {
  parts = line.split_text(" Hold ").list()
  holds = parts[1..].map(part => {
    (name, rest) = part.cut_text(" in place until ")
    Hold { name, until: rest?.strip_suffix(" is under it.") else panic("{part} names no riser") }
  })

  (parts[0], holds)
}

fn read_line(whole: Str) -> Line {
  (sentence, holds) = split_holds(whole)
  (order, warning) = sentence.cut_text(" Leave ")
  staying = names_in(warning?.strip_suffix(" in place."))
  words = order.strip_suffix(".") else panic("a sentence ends with a period")

  if words.strip_prefix("Take ")?.strip_suffix(" off the table") is some(name) {
    return Line { name, deed: :take_off, staying, holds }
  }

  if words.cut_text(" rides along on ") is (name, some(riser)) {
    return Line { name, deed: :ride(riser), staying, holds }
  }

  if words.strip_prefix("Put ")?.cut_text(" at ") is some((name, some(to))) {
    return Line { name, deed: :put(to), staying, holds }
  }

  (name, route) =
    (words.strip_prefix("Move ") else panic("{sentence} isn't an order")).cut_text(" from ")
  (from, some(to)) = (route else "").cut_text(" to ") else panic("{sentence} has no route")
  Line { name, deed: :move(from, to), staying, holds }
}

// Tries every shorter list of things to lift, with the lines in whatever order can be done.
fn can_lift_fewer(start: Crew, lifted: [Text]) -> Bool {
  for choice in 0..(1 << lifted.size) - 1 {
    var crew = copy start, fewer = List<Text>()
    for at, name in lifted {
      if ((choice >> at) & 1) == 1 { fewer.push(name) }
    }

    if not crew.lift(fewer) { continue }
    for _ in start.to_do {
      for line in copy crew.to_do { _ = crew.obey(line, start) }
    }

    if crew.to_do.is_empty() { return true }
  }

  false
}

// It's false if a riser would be lifted with a product on it that has to leave.
fn Crew.lift(edit self, names: [Text]) -> Bool {
  lines = @to_do.filter(line => names.has(line.name))
  riders = @to_do.filter(line => line.deed is :ride(riser) and names.has(riser))
  @lifted = (lines + riders).map(line => line.name)
  lines.all(line => @is_unloaded(line, self))
}

// It's false, and does nothing, if the line can't be done yet.
fn Crew.obey(edit self, line: Line, before: Crew) -> Bool {
  name = line.name
  if not @is_unloaded(line, before) { return false }
  match line.deed {
    :take_off => {
      expect before.table.has(name)
      _ = @table.swap_remove(name)
    }
    :ride(riser) => {
      if @is_due(riser) { return false }
      expect before.is_over(name, riser) and @is_over(name, riser)
    }
    :put(destination) => {
      expect not before.table.has(name)
      @table[name] = @free_place(name, destination) else return false
    }
    :move(from, destination) => {
      expect before.table.get(name) == before.measure_out(from)
      to = @free_place(name, destination) else return false
      for rider in @riders(name) {
        (dx, dy) = (to.x - @table[name].x, to.y - @table[name].y)
        @table[rider].x += dx
        @table[rider].y += dy
        @lifted.retain(it => it != rider)
      }

      @table[name] = to
    }
  }

  @lifted.retain(it => it != name)
  @to_do.retain(it => it.name != name)
  true
}

// After each line, the crew holds what it has been told to, and nothing else may be in midair.
fn Crew.hold(edit self, holds: [Hold]) {
  held = @held.filter(hold => not @is_standing_on(hold.name, hold.until)) + holds
  for name, place in @table {
    is_supported =
      place.z == 0 or @lifted.has(name) or @things.any(riser => @is_standing_on(name, riser.name))
    expect is_supported != held.any(hold => hold.name == name)
  }

  @held = held
}

fn Crew.is_standing_on(self, name: Str, riser: Str) -> Bool {
  @is_over(name, riser) and not @lifted.has(riser) and @table[name].z == @thing(riser).size.height
}

fn Crew.is_due(self, name: Str) -> Bool { @to_do.any(line => line.name == name) }

fn Crew.riders(self, riser: Str) -> List<Text> {
  @to_do.filter(line => line.deed == :ride(riser)).map(line => line.name)
}

// Whatever was on the line's thing has left it, is lifted, or is meant to ride along.
fn Crew.is_unloaded(self, line: Line, before: Crew) -> Bool {
  before.load(line.name, @told).all(name => {
    @riders(line.name).has(name) or @lifted.has(name) or (before.is_due(name) and not @is_due(name))
  })
}

// Where a destination is, if its riser is in place and nothing is in the way.
fn Crew.free_place(self, name: Str, destination: Str) -> Place? {
  base = destination.cut_text(" on ").1
  if base is some(riser) and @is_due(riser) { return none }
  (to, size) = (@find(destination), @thing(name).size)
  for other, place in @table {
    if other == name or other == base or @lifted.has(other) or @riders(name).has(other) { continue }

    // A riser can be slid under a product that stays at that height.
    if @thing(name).kind is :riser and place.z == size.height and not @is_due(other) { continue }
    theirs = @thing(other).size
    (left, their_left) = (to.x - size.width / 2, place.x - theirs.width / 2)
    if max(left, their_left) < min(left + size.width, their_left + theirs.width)
        and max(to.y, place.y) < min(to.y + size.depth, place.y + theirs.depth) {
      return none
    }
  }

  to
}

// What goes along with a riser that's picked up, unless the crew is told to leave or hold it.
fn Crew.load(self, riser: Str, staying: [Text]) -> List<Text> {
  @table.keys().filter(name => @is_over(name, riser) and not staying.has(name))
}

// A destination is "B" or "B on Tall riser".
fn Crew.find(self, destination: Str) -> Place {
  (letter, riser) = destination.cut_text(" on ")
  expect @tape(letter).surface == (riser else "Table")
  @measure_out(letter)
}

fn Crew.measure_out(self, letter: Str) -> Place {
  tape = @tape(letter)
  if tape.surface == "Table" { return Place { x: tape.from_left, y: tape.from_front, z: 0 } }
  size = @thing(tape.surface).size
  riser = @table.get(tape.surface) else panic("{tape.surface} isn't on the table yet")
  Place {
    x: riser.x - size.width / 2 + tape.from_left,
    y: riser.y + tape.from_front,
    z: size.height,
  }
}

fn Crew.tape(self, letter: Str) -> Tape {
  [only] = @tapes.filter(tape => tape.letter == letter) else panic("{letter} isn't one mark")
  only
}

fn Crew.thing(self, name: Str) -> Item {
  [only] = @things.filter(thing => thing.name == name) else panic("{name} isn't one thing")
  only
}

fn Crew.height_under(self, name: Str) -> Int {
  @things.first_where(riser => @is_over(name, riser.name))?.size.height else 0
}

// Whether the middle of a product is over a riser.
fn Crew.is_over(self, name: Str, riser: Str) -> Bool {
  (product, base) = (@thing(name), @thing(riser))
  if product.kind is :riser or base.kind is not :riser { return false }
  upper = @table.get(name) else return false
  lower = @table.get(riser) else return false
  2 * (upper.x - lower.x).abs() < base.size.width
    and lower.y < upper.y + product.size.depth / 2 < lower.y + base.size.depth
}
