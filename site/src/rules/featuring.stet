// The first half of arranging a show, which finds a spot for each turn's featured product.
import ./items { Id, Item }
import ./marks { Mark, mark_under }
import ./placing { whole_centimeters }
import ./plan { Plan }
import ./safety { Outlook, Room }
import ./stage { Piece, Spot, Stage, Table }

// Takes each turn's table, and leaves on it only the risers, the pinned products and the featured
// product, unless that can't pass anywhere.
pub fn feature_each(plan: Plan, stages: [Stage]) -> List<Stage> {
  grid = whole_centimeters(plan.table).sorted_by(spot => rank(spot, plan.table))
  var featured = List<Stage>(), given = List<Mark>()
  for index, before in stages {
    var stage = before.fixed_part()
    if plan.turns[index].featured is some(id) and not plan.items[id].is_fixed() {
      item = plan.items[id]
      choices = Choices {
        marked: given.filter_map(mark => spot_on_mark(mark, item, stage)),
        grid,
        own: before.pieces.get(id)?.spot,
      }

      outlook = Outlook(stage, plan.camera, plan.phones)
      best = choices.safe_or_passing(item, outlook, plan.room_to_spare)
      if best is some(spot) and stage.add(id, Piece { item, spot }) {
        given.push(mark_under(Piece { item, spot }, stage))
      }
    }

    featured.push(stage)
  }

  featured
}

// It's none if the mark's riser is off the table in this turn, or a riser is standing on the mark.
fn spot_on_mark(mark: Mark, item: Item, stage: Stage) -> Spot? {
  spot = try mark.spot_on(stage)
  if mark_under(Piece { item, spot }, stage) == mark { spot } else { none }
}

// `marked` is earliest first, and `grid` is in order of rank.
data Choices { marked: List<Spot>, grid: [Spot], own: Spot? }

fn Choices.safe_or_passing(self, item: Item, outlook: Outlook, room: Room) -> Spot? {
  // If no spot passes then none is safe, and the table needn't be searched twice.
  passing = try @best(item, outlook, 0)
  @best(item, outlook, room) else passing
}

fn Choices.best(self, item: Item, outlook: Outlook, room: Room) -> Spot? {
  marked = @marked.first_where(spot => outlook.suits(Piece { item, spot }, room))
  if marked is some(spot) { return spot }

  found = @grid.first_where(spot => outlook.suits(Piece { item, spot }, room))
  own = @own else return found
  if not outlook.suits(Piece { item, spot: own }, room) { return found }
  table = outlook.others.table
  if found is some(spot) and rank(spot, table) < rank(own, table) { spot } else { own }
}

// The nearest to the middle from side to side comes first, then the front, then the left.
fn rank(spot: Spot, table: Table) -> (Int, Int, Int) {
  ((2 * spot.x - table.width).abs(), spot.y, spot.x)
}
