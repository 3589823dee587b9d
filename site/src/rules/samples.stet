// The plans and the items that a producer starts from.
import ./camera { Camera, Shape }
import ./items { Color, Dimensions, Id, Item, Label }
import ./phones { Phone }
import ./plan { Plan, Turn }
import ./stage { Spot, Table }

pub fn bare_table() -> Plan {
  Plan {
    title: "Untitled stream",
    table: Table { width: 800, depth: 550 },
    camera: Camera { height: 360, distance: 400, tilt: 20, lens: 26 },
    phones: [
      Phone("Tall", Shape { width: 393, height: 852 }),
      Phone("Classic", Shape { width: 375, height: 667 }),
      Phone("Foldable", Shape { width: 600, height: 900 }),
      Phone { ..Phone("Extra tall", Shape { width: 360, height: 840 }), is_chosen: false },
    ],
    items: Map(),
    turns: [Turn { id: 1, featured: none, spots: Map() }],
  }
}

pub fn cleared(plan: Plan) -> Plan {
  Plan {
    ..bare_table(),
    table: plan.table,
    camera: plan.camera,
    phones: plan.phones,
    room_to_spare: plan.room_to_spare,
  }
}

pub fn product(name: Str, color: Color, width: Int, depth: Int, height: Int) -> Item {
  label = Label { width: width * 4 / 5, height: height * 2 / 5, lift: height / 5 }
  Item { name, size: Dimensions { width, depth, height }, color, kind: :product(label) }
}

pub fn riser(name: Str, width: Int, depth: Int, height: Int) -> Item {
  Item { name, size: Dimensions { width, depth, height }, color: :wood, kind: :riser }
}

// The ids of the things in `tea_shop`.
pub const tea = 1
pub const cakes = 2
pub const honey = 3
pub const brick = 4
pub const tall_riser = 5
pub const low_riser = 6

// Two of its turns have a fault, so that there's something to mend.
pub fn tea_shop() -> Plan {
  items = [
    (tea, product("Jasmine tea", :jade, 90, 90, 150)),
    (cakes, product("Mooncakes", :crimson, 150, 60, 150)),
    (honey, product("Wild honey", :amber, 80, 80, 100)),
    (brick, product("Pu'er brick", :indigo, 110, 40, 180)),
    (tall_riser, riser("Tall riser", 200, 130, 120)),
    (low_riser, riser("Low riser", 180, 130, 60)),
  ]
  risers = [(tall_riser, 400, 350), (low_riser, 600, 300)]
  Plan {
    ..bare_table(),
    title: "Mid-Autumn tea sale",
    items: Map.of(items, entry => entry),
    turns: [
      turn(
        1,
        tea,
        risers + [(tea, 330, 110), (cakes, 400, 380), (honey, 600, 320), (brick, 190, 380)],
      ),
      turn(
        2,
        cakes,
        risers + [(tea, 170, 250), (cakes, 400, 380), (honey, 600, 320), (brick, 190, 380)],
      ),
      turn(
        3,
        honey,
        risers + [(tea, 170, 250), (cakes, 400, 380), (honey, 600, 320), (brick, 530, 180)],
      ),
      turn(4, brick, risers + [(tea, 170, 250), (honey, 600, 320), (brick, 400, 380)]),
    ],
  }
}

fn turn(id: Int, featured: Id, spots: [(Id, Int, Int)]) -> Turn {
  Turn { id, featured, spots: Map.of(spots, ((item, x, y)) => (item, Spot { x, y })) }
}
