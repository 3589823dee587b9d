// The first half of arranging a show, which finds a spot for each turn's featured product.
import ./grid { is_at_whole_centimeters, whole_centimeters }
import ./items { Id, Item }
import ./marks { Mark, mark_under }
import ./plan { Plan }
import ./safety { Outlook, Room, is_safe_among, safe_among_the_rest, stands_safely }
import ./stage { Piece, Spot, Stage, Table, have_the_same_fixed_things }

// Takes each turn's table, and leaves on it only the risers, the pinned products and the featured
// product, unless that can't pass anywhere.
pub fn feature_each(plan: Plan, stages: [Stage]) -> List<Stage> {
  proved require stages.size == plan.turns.size and every stage in stages { plan.could_set(stage) }
  claim result.size == stages.size
  claim every turn, after in result {
    is_well_featured(after, stages[turn], plan.turns[turn].featured, plan)
  }

  grid = whole_centimeters(plan.table).sorted_by(spot => rank(spot, plan.table))
  var done = List<Stage>(), given = List<Mark>()
  for turn, before in stages {
    invariant done.size == turn

    done.push(feature(plan.turns[turn].featured, before, plan, grid, edit given))
  }

  done
}

fn feature(
  featured: Id?,
  before: Stage,
  plan: Plan,
  grid: [Spot],
  edit given: List<Mark>,
) -> Stage {
  proved require plan.could_set(before)
  proved require every spot: Spot {
    if is_at_whole_centimeters(spot, plan.table) { grid.has(spot) }
  }

  claim is_well_featured(result, before, featured, plan)

  fixed = before.fixed_part()
  id = featured else return fixed
  item = plan.items[id]
  if item.is_fixed() { return fixed }

  choices = Choices {
    marked: given.filter_map(mark => spot_on_mark(mark, item, fixed)),
    grid,
    own: before.pieces.get(id)?.spot,
  }

  outlook = Outlook(fixed, plan.camera, plan.phones)
  spot = choices.safe_or_passing(item, outlook, plan.room_to_spare) else return fixed
  given.push(mark_under(Piece { item, spot }, fixed))
  var stage = fixed
  if not stage.add(id, Piece { item, spot }) { panic("a product fits wherever it passes") }
  proof safe_among_the_rest(stage, id, outlook.others, plan.camera, plan.phones, plan.room_to_spare)
  proof safe_among_the_rest(stage, id, outlook.others, plan.camera, plan.phones, 0)
  stage
}

// It's none if the mark's riser is off the table in this turn, or a riser is standing on the mark.
fn spot_on_mark(mark: Mark, item: Item, stage: Stage) -> Spot? {
  spot = try mark.spot_on(stage)
  if mark_under(Piece { item, spot }, stage) == mark { spot } else { none }
}

// `marked` is earliest first, and `grid` is in order of rank.
data Choices { marked: List<Spot>, grid: [Spot], own: Spot? }

fn Choices.safe_or_passing(self, item: Item, outlook: Outlook, room: Room) -> Spot? {
  claim if @could_suit(item, outlook, room) {
    result is some(spot) and would_suit(spot, item, outlook, room)
  }

  claim if @could_suit(item, outlook, 0) {
    result is some(spot) and would_suit(spot, item, outlook, 0)
  }

  // If no spot passes then none is safe, and the table needn't be searched twice.
  prove every spot: Spot {
    if would_suit(spot, item, outlook, room) { would_suit(spot, item, outlook, 0) }
  }

  passing = try @best(item, outlook, 0)
  @best(item, outlook, room) else passing
}

fn Choices.best(self, item: Item, outlook: Outlook, room: Room) -> Spot? {
  claim if result is some(spot) {
    would_suit(spot, item, outlook, room)
  } else {
    not @could_suit(item, outlook, room)
  }

  marked = @marked.first_where(spot => outlook.suits(Piece { item, spot }, room))
  if marked is some(spot) { return spot }

  found = @grid.first_where(spot => outlook.suits(Piece { item, spot }, room))
  own = @own else return found
  if not outlook.suits(Piece { item, spot: own }, room) { return found }
  table = outlook.others.table
  if found is some(spot) and rank(spot, table) < rank(own, table) { spot } else { own }
}

// The nearest to the middle from side to side comes first, then the front, then the left.
fn rank(spot: Spot, table: Table) -> (Int, Int, Int) {
  ((2 * spot.x - table.width).abs(), spot.y, spot.x)
}

// The rest of this file is for the claims.

spec fn Choices.could_suit(self, item: Item, outlook: Outlook, room: Room) -> Bool {
  any spot: Spot {
    (@grid.has(spot) or @own == spot) and would_suit(spot, item, outlook, room)
  }
}

spec fn would_suit(spot: Spot, item: Item, outlook: Outlook, room: Room) -> Bool {
  is_safe_among(outlook.others, Piece { item, spot }, outlook.camera, outlook.phones, room)
}

// Only the fixed things and the featured product are left. That's safe if any of its choices is,
// and passes if any of them does.
pub spec fn is_well_featured(after: Stage, before: Stage, featured: Id?, plan: Plan) -> Bool {
  plan.could_set(after)
    and have_the_same_fixed_things(after, before)
    and (every id, piece in after.pieces { piece.item.is_fixed() or featured == id })
    and takes_a_safe_choice(after, before, featured, plan, plan.room_to_spare)
    and takes_a_safe_choice(after, before, featured, plan, 0)
}

pub spec fn takes_a_safe_choice(
  after: Stage,
  before: Stage,
  featured: Id?,
  plan: Plan,
  room: Room,
) -> Bool {
  if featured is some(id) and has_a_safe_choice(id, before, plan, room) {
    stands_safely(after, id, plan.camera, plan.phones, room)
  }
}

pub spec fn has_a_safe_choice(id: Id, before: Stage, plan: Plan, room: Room) -> Bool {
  item = plan.items.get(id) else return false
  not item.is_fixed() and any spot: Spot {
    (is_at_whole_centimeters(spot, plan.table) or before.pieces.get(id)?.spot == spot)
      and is_safe_among(before.fixed_part(), Piece { item, spot }, plan.camera, plan.phones, room)
  }
}
