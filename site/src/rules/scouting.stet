// Looks for spots where the featured product would pass, by judging it on each in turn.
import ./camera { Camera }
import ./items { Id, Item }
import ./phones { Phone }
import ./safety { Outlook, Room }
import ./stage { Piece, Spot, Stage, gap_squared }
import ./verdict { judge }

// `others` is the table without the product.
pub fn clear_spots(
  others: Stage,
  id: Id,
  item: Item,
  camera: Camera,
  phones: [Phone],
) -> List<Spot> {
  spots_to_try(others, item).filter(spot => {
    var stage = others
    stage.add(id, Piece { item, spot }) and judge(stage, id, camera, phones) is :clear
  })
}

pub fn nearest_safe(spots: [Spot], from: Piece, outlook: Outlook, room: Room) -> Spot? {
  spots
    .sorted_by(spot => gap_squared(spot, from.spot))
    .first_where(spot => outlook.suits(Piece { ..from, spot }, room))
}

// A grid of about 40 spots along the table's longer side, in whole centimeters. That could miss a
// riser that's a tight fit, so the middle of each riser is tried too.
fn spots_to_try(others: Stage, item: Item) -> List<Spot> {
  spacing = max(others.table.width, others.table.depth).ceil_div(400) * 10
  var spots = Set<Spot>()
  for y in 0..others.table.depth by spacing {
    for x in spacing..others.table.width by spacing { spots.add(Spot { x, y }) }
  }

  for _, piece in others.pieces {
    spare = piece.item.size.depth - item.size.depth
    if piece.item.is_riser() {
      spots.add(Spot { x: piece.spot.x, y: piece.spot.y + spare / 2 })
    }
  }

  spots.keys()
}
