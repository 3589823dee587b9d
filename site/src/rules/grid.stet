// Grids of spots, for the searches that try one spot after another.
import ./stage { Extent, Spot, Table }

// Every spot at whole centimeters from the table's front left corner.
pub fn whole_centimeters(table: Table) -> List<Spot> {
  claim every spot: Spot { result.has(spot) == is_at_whole_centimeters(spot, table) }

  crossings(tens_up_to(table.width), tens_up_to(table.depth))
}

pub spec fn is_at_whole_centimeters(spot: Spot, table: Table) -> Bool {
  0 <= spot.x <= table.width
    and spot.x % 10 == 0
    and 0 <= spot.y <= table.depth
    and spot.y % 10 == 0
}

fn tens_up_to(limit: Extent) -> List<Int> {
  claim every n: Int { result.has(n) == (0 <= n <= limit and n % 10 == 0) }

  tens = List.filled_by(limit / 10 + 1, step => step * 10)
  prove every n in 0..=limit {
    if n % 10 == 0 { tens.has(n) }
  } by {
    prove tens[n / 10] == n / 10 * 10
  }

  tens
}

pub fn crossings(xs: [Int], ys: [Int]) -> List<Spot> {
  claim every spot: Spot { result.has(spot) == (xs.has(spot.x) and ys.has(spot.y)) }

  var spots = List<Spot>()
  for x in xs { spots.append(ys.map(y => Spot { x, y })) }

  spots
}
