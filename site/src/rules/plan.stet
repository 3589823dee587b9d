// Everything that the producer has decided, which is what's saved.
import json { Json }
import ./camera { Camera }
import ./items { Id, Item }
import ./phones { Phone }
import ./placing { place }
import ./refitting { refitted }
import ./safety { Room }
import ./setting { fits, is_set_from, set_table }
import ./stage { Spot, Stage, Table }

// An item that has no spot is off the table for this turn. A skipped turn is left out of the show,
// but keeps its number and its spots in case it comes back.
pub data Turn is Json { key id: Int, featured: Id?, spots: Map<Id, Spot>, is_skipped: Bool = false }

// A plan always has a turn, so that there's a table to put things on. While no product has one,
// that's a placeholder, which features nothing. A new product takes it over, and a new turn
// replaces it. Only a file can have a placeholder among other turns, and a new turn leaves that.
fn Turn.is_placeholder(self) -> Bool { @featured is none }

fn Turn.as_placeholder(self) -> Turn { Turn { ..self, featured: none, is_skipped: false } }

pub data Plan is Json {
  title: Text,
  table: Table,
  camera: Camera,
  phones: List<Phone>,
  items: Map<Id, Item>,
  turns: List<Turn>,
  room_to_spare: Room = 10,
} where are_sound(turns, items), "needs turns that have different ids and feature its products"

fn are_sound(turns: [Turn], items: Map<Id, Item>) -> Bool {
  not turns.is_empty()
    and Set.of(turns.map(turn => turn.id)).size == turns.size
    and turns.filter_map(turn => turn.featured).all(id => items.get(id)?.is_riser() == false)
}

pub fn Plan.stage(self, turn: Int) -> Stage {
  claim is_set_from(result, @table, @items, @turns[turn].spots)

  set_table(@table, @items, @turns[turn].spots)
}

pub fn Plan.set_stage(edit self, turn: Int, stage: Stage) {
  claim are_spots_of(stage, @turns[turn].spots)
  claim @differs_only_in(:spots_in(turn), old self)
  claim if (old self).is_settled() and (old self).could_set(stage) { @is_settled() }

  @turns[turn].spots = spots_of(stage)
}

fn spots_of(stage: Stage) -> Map<Id, Spot> {
  claim are_spots_of(stage, result)

  Map.of(stage.pieces.keys(), id => (id, stage.pieces[id].spot))
}

// Records where things have had to go in a plan from a file. Returns the ones that were disturbed.
pub fn Plan.settle(edit self) -> List<Id> {
  claim @is_settled() and @turns.size == old @turns.size
  claim every turn, was in old @turns {
    keeps_what_fits(old @table, old @items, was.spots, @turns[turn].spots)
  }

  before = copy self
  for turn in 0..@turns.size {
    invariant @turns.size == old @turns.size
    invariant every done in 0..turn { all_fit(@table, @items, @turns[done].spots) }
    invariant every at, was in old @turns {
      if at < turn {
        keeps_what_fits(@table, @items, was.spots, @turns[at].spots)
      } else {
        identical(@turns[at], was)
      }
    }

    @turns[turn].spots = spots_of(@stage(turn))
  }

  @disturbed_since(before)
}

// Makes room in every turn, now that the sizes aren't those of `before`. Returns what was
// disturbed.
pub fn Plan.refit(edit self, before: Plan) -> List<Id> {
  require @turns.size == before.turns.size
  claim @is_settled() and @differs_only_in(:spots, old self)
  claim every at, turn in @turns {
    are_spots_of(refitted(before.stage(at), @table, @items), turn.spots)
  }

  for turn in 0..@turns.size {
    invariant every done in 0..turn { all_fit(@table, @items, @turns[done].spots) }

    @turns[turn].spots = spots_of(refitted(before.stage(turn), @table, @items))
  }

  @disturbed_since(before)
}

// The items that have moved or come off in any turn.
fn Plan.disturbed_since(self, before: Plan) -> List<Id> {
  @items.keys().filter(id => @spots_in_turns(id) != before.spots_in_turns(id))
}

fn Plan.spots_in_turns(self, id: Id) -> List<Spot?> { @turns.map(turn => turn.spots.get(id)) }

// Puts an item as near to a spot as it can go, for one turn. It's false if there's no room.
pub fn Plan.put(edit self, turn: Int, id: Id, wish: Spot) -> Bool {
  claim if placing.put((old self).stage(turn), id, (old @items)[id], wish) is not none {
    result and @turns[turn].spots.get(id) == wish
  }

  claim if (old self).is_settled() { @is_settled() }
  claim if result {
    @differs_only_in(:spots_in(turn), old self) and @turns[turn].spots.has(id)
  } else {
    identical(self, old self)
  }

  @set_stage(turn, place(@stage(turn), id, @items[id], wish) else return false)
  true
}

// Returns the turns in which the spot is taken. Those are left as they were.
pub fn Plan.put_in_every_turn(edit self, id: Id, spot: Spot) -> List<Int> {
  claim if (old self).is_settled() { @is_settled() }
  claim every turn in 0..@turns.size {
    if result.has(turn) {
      identical(@turns[turn], (old @turns)[turn])
    } else {
      @turns[turn].spots.get(id) == spot
    }
  }

  var blocked = List<Int>()
  for turn in 0..@turns.size {
    invariant every at in blocked { at < turn }
    invariant every at in 0..@turns.size {
      if at >= turn or blocked.has(at) {
        identical(@turns[at], (old @turns)[at])
      } else {
        @turns[at].spots.get(id) == spot
      }
    }

    match placing.put(@stage(turn), id, @items[id], spot) {
      some(after) => @set_stage(turn, after)
      none => blocked.push(turn)
    }
  }

  blocked
}

pub fn Plan.take_off(edit self, turn: Int, id: Id) {
  claim if (old self).is_settled() { @is_settled() }
  claim @differs_only_in(:spots_in(turn), old self) and not @turns[turn].spots.has(id)

  @set_stage(turn, @stage(turn).without(id))
}

pub fn Plan.middle_for(self, item: Item) -> Spot {
  Spot { x: @table.width / 2, y: (@table.depth - item.size.depth) / 2 }
}

// The item goes on the table in this turn if there's room.
pub fn Plan.add_item(edit self, turn: Int, item: Item) -> Id {
  claim not (old @items).has(result) and @items.get(result) == item
  claim if (old self).is_settled() { @is_settled() }

  id = unused(@items.keys())
  spec before = @items
  @items[id] = item
  prove every it in @turns {
    if all_fit(@table, before, it.spots) { all_fit(@table, @items, it.spots) }
  }

  _ = @put(turn, id, @middle_for(item))
  if @turns[turn].is_placeholder() and not item.is_riser() { @turns[turn].featured = id }
  id
}

// A product's turns go with it.
pub fn Plan.remove_item(edit self, id: Id) {
  claim not @items.has(id) and every turn in @turns { not turn.spots.has(id) }
  claim if (old self).is_settled() { @is_settled() }

  if @turns.all(turn => turn.featured == id) { @turns[0] = @turns[0].as_placeholder() }
  @turns.retain(turn => turn.featured != id)
  for turn in 0..@turns.size {
    invariant if (old self).is_settled() {
      every it in @turns { all_fit(@table, @items, it.spots) }
    }

    invariant every done in 0..turn { not @turns[done].spots.has(id) }

    @take_off(turn, id)
  }

  spec before = @items
  @items.retain((other, _) => other != id)
  prove every it in @turns {
    if all_fit(@table, before, it.spots) { all_fit(@table, @items, it.spots) }
  } by {
    other_items_dont_matter(@table, before, @items, it.spots, id)
  }
}

// Adds a last turn, in which a product trades places with the one that was featured before it.
// Returns the turn's id.
pub fn Plan.add_turn(edit self, featured: Id) -> ignorable Int {
  claim if (old self).is_settled() { @is_settled() }
  claim @turns[@turns.size - 1].id == result and @turns[@turns.size - 1].featured == featured
  claim not @turns[@turns.size - 1].is_skipped

  // Every turn is kept as it was, unless there was only a placeholder.
  claim if old @turns.size > 1 or (old @turns)[0].featured is not none {
    @turns.size == old @turns.size + 1
      and every at, was in old @turns { identical(@turns[at], was) }
  }

  previous = copy @turns[@turns.size - 1]
  id = unused(@turns.map(turn => turn.id))
  added = Turn { ..previous, id, featured, is_skipped: false }
  if @turns.size == 1 and previous.is_placeholder() {
    @turns[0] = added
  } else {
    @turns.push(added)
  }

  turn = @turns.size - 1
  vacated = previous.spots.get(featured)
  if previous.featured is some(outgoing) and previous.spots.get(outgoing) is some(spotlight) {
    @take_off(turn, outgoing)
    _ = @put(turn, featured, spotlight)
    if vacated is some(spot) { _ = @put(turn, outgoing, spot) }
  } else if vacated is none {
    _ = @put(turn, featured, @middle_for(@items[featured]))
  }

  id
}

pub fn Plan.move_turn(edit self, id: Int, to: Int) {
  // Each turn keeps its product and its table.
  claim is_permutation(@turns, old @turns)
  claim if (old @turns).any(turn => turn.id == id) { @turns[to].id == id }

  var turns = copy @turns
  moved = turns.remove(turns.find_where(turn => turn.id == id) else return)
  turns.insert(to, moved)
  @turns = turns
}

pub fn Plan.remove_turn(edit self, turn: Int) {
  require @turns.size > 1
  claim identical(@turns[..], (old @turns)[..turn] + (old @turns)[turn + 1..])

  _ = @turns.remove(turn)
}

pub fn Plan.set_skipped(edit self, turn: Int, is_skipped: Bool) {
  claim @differs_only_in(:skips, old self)
  claim every at, was in old @turns {
    @turns[at].is_skipped == if at == turn { is_skipped } else { was.is_skipped }
  }

  @turns[turn].is_skipped = is_skipped
}

fn unused(ids: [Int]) -> Int {
  claim not ids.has(result)

  var id = 1
  while ids.has(id) { id += 1 }
  id
}

// The rest of this file is for the claims.

spec fn are_spots_of(stage: Stage, spots: Map<Id, Spot>) -> Bool {
  every id: Id { spots.get(id) == stage.pieces.get(id)?.spot }
}

pub spec fn Plan.could_set(self, stage: Stage) -> Bool {
  stage.table == @table and every id, piece in stage.pieces { @items.get(id) == piece.item }
}

pub type PartOfTurns = spots | spots_in(turn: Int) | skips

// Nothing has changed but this part of the turns.
pub spec fn Plan.differs_only_in(self, part: PartOfTurns, before: Plan) -> Bool {
  identical(self, Plan { ..before, turns: @turns })
    and @turns.size == before.turns.size
    and every at, was in before.turns {
      now = @turns[at]
      identical(now, match part {
        :spots_in(turn) if turn != at => was
        :spots | :spots_in(_) => Turn { ..was, spots: now.spots }
        :skips => Turn { ..was, is_skipped: now.is_skipped }
      })
    }
}

// The sheet is drawn from the plan alone, so ticking the box and unticking it gives the sheet back.
pub proof fn a_skip_can_be_taken_back(plan: Plan, turn: Int) {
  require 0 <= turn < plan.turns.size, not plan.turns[turn].is_skipped
  claim identical(skipped_and_restored(plan, turn), plan)
}

spec fn skipped_and_restored(plan: Plan, turn: Int) -> Plan {
  var after = plan
  after.set_skipped(turn, true)
  after.set_skipped(turn, false)
  after
}

// A table that's been arranged and kept is the one that's set from the plan afterward.
pub proof fn a_kept_table_comes_back(kept: Stage, plan: Plan, turn: Int, id: Id) {
  require 0 <= turn < plan.turns.size, are_spots_of(kept, plan.turns[turn].spots)
  require plan.could_set(kept)
  claim if plan.stage(turn) returns again { again.pieces.get(id) == kept.pieces.get(id) }

  prove if kept.pieces.has(id) { fits(id, plan.table, plan.items, plan.turns[turn].spots) }
}

// Everything fits at its spot in every turn, so each table is set exactly as it's planned.
spec fn Plan.is_settled(self) -> Bool {
  every turn in @turns { all_fit(@table, @items, turn.spots) }
}

spec fn all_fit(table: Table, items: Map<Id, Item>, spots: Map<Id, Spot>) -> Bool {
  every id, _ in spots { fits(id, table, items, spots) }
}

spec fn keeps_what_fits(
  table: Table,
  items: Map<Id, Item>,
  before: Map<Id, Spot>,
  after: Map<Id, Spot>,
) -> Bool {
  every id, spot in before {
    if fits(id, table, items, before) { after.get(id) == spot }
  }
}

// Adding or removing an item that has no spot leaves the rest fitting.
proof fn other_items_dont_matter(
  table: Table,
  before: Map<Id, Item>,
  after: Map<Id, Item>,
  spots: Map<Id, Spot>,
  id: Id,
) {
  require all_fit(table, before, spots), not spots.has(id)
  require every other: Id { other == id or after.get(other) == before.get(other) }
  claim all_fit(table, after, spots)
}
