// Searches the table a rectangle at a time, so the work doesn't grow with the number of spots.
import ./stage { Spot, gap_squared }

// The spots within these limits, counting the limits themselves. There may be none.
pub data Zone { left: Int, right: Int, front: Int, back: Int }

pub fn Zone.has(self, spot: Spot) -> Bool {
  @left <= spot.x <= @right and @front <= spot.y <= @back
}

fn Zone.is_empty(self) -> Bool { @left > @right or @front > @back }

fn Zone.meets(self, other: Zone) -> Bool {
  @left <= other.right and other.left <= @right and @front <= other.back and other.front <= @back
}

fn Zone.nearest_to(self, wish: Spot) -> Spot {
  require not @is_empty()
  claim @has(result)
  claim every other: Spot {
    if @has(other) { gap_squared(result, wish) <= gap_squared(other, wish) }
  }

  Spot { x: nearest_between(@left, @right, wish.x), y: nearest_between(@front, @back, wish.y) }
}

fn nearest_between(low: Int, high: Int, wish: Int) -> Int {
  require low <= high
  claim low <= result <= high
  claim every other in low..=high {
    (result - wish) * (result - wish) <= (other - wish) * (other - wish)
  }

  wish.clamp(low, high)
}

// What's left on each side of a hole.
pub fn Zone.without(self, hole: Zone) -> List<Zone> {
  claim every spot: Spot {
    result.any(part => part.has(spot)) == (@has(spot) and not hole.has(spot))
  }

  if hole.is_empty() { return [self] }
  middle = Zone { ..self, left: max(@left, hole.left), right: min(@right, hole.right) }
  [
    Zone { ..self, right: min(@right, hole.left - 1) },
    Zone { ..self, left: max(@left, hole.right + 1) },
    Zone { ..middle, back: min(@back, hole.front - 1) },
    Zone { ..middle, front: max(@front, hole.back + 1) },
  ]
}

// The spots of a zone that are in none of `taken`, and are as near to `wish` as any such spot.
pub fn Zone.nearest_outside(self, taken: [Zone], wish: Spot) -> List<Spot> {
  claim every spot in result { @is_free(spot, taken) }
  claim every free: Spot {
    if @is_free(free, taken) {
      not result.is_empty()
        and every spot in result { gap_squared(spot, wish) <= gap_squared(free, wish) }
    }
  }

  var found = List<Spot>()
  @search(taken, wish, edit found)
  least = found.map(spot => gap_squared(spot, wish)).min() else return []
  found.filter(spot => gap_squared(spot, wish) == least)
}

// Tries the zone's nearest spot. If that's taken, it searches all round whatever has taken it.
fn Zone.search(self, taken: [Zone], wish: Spot, edit found: List<Spot>) {
  claim every spot in old found { found.has(spot) }
  claim every spot in found { (old found).has(spot) or @is_free(spot, taken) }
  claim every free: Spot {
    if @is_free(free, taken) { has_one_as_near(found, free, wish) }
  }

  if @is_empty() { return }
  spot = @nearest_to(wish)
  if found.last() is some(best) and gap_squared(best, wish) < gap_squared(spot, wish) { return }

  nearby = taken.filter(zone => zone.meets(self))
  hole = nearby.first_where(zone => zone.has(spot)) else return found.push(spot)
  parts = @without(hole)
  for at, part in parts {
    invariant every free: Spot {
      if parts[..at].any(done => done.is_free(free, nearby)) { has_one_as_near(found, free, wish) }
    }

    part.search(nearby, wish, edit found)
  }
}

// The rest of this file is for the claims.

pub spec fn Zone.is_free(self, spot: Spot, taken: [Zone]) -> Bool {
  @has(spot) and every zone in taken { not zone.has(spot) }
}

spec fn has_one_as_near(found: [Spot], free: Spot, wish: Spot) -> Bool {
  any spot in found { gap_squared(spot, wish) <= gap_squared(free, wish) }
}
