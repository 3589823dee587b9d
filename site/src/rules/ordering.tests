import ./helpers { at, cube, riser, stage_of }
import ./moves { moves_between }

// What's lifted, and then the order of the moves.
fn ids(before: Stage, after: Stage) -> (List<Id>, List<Id>) {
  routine = routine_for(moves_between(before, after), before, after)
  (routine.lifted, routine.moves.map(move => move.id))
}

fn cubes_at(xs: [Int]) -> Stage { stage_of(xs.map(x => (cube(), at(x, 0)))) }

test "a row that shifts along is moved from its far end, and a ring needs just one lifted" {
  expect ids(cubes_at([100, 200, 300]), cubes_at([200, 300, 400])) == ([], [2, 1, 0])
  expect ids(cubes_at([100, 200, 300]), cubes_at([200, 300, 100])) == ([2], [1, 0, 2])
}

test "each of two swaps has one of its own lifted" {
  expect ids(cubes_at([100, 200, 300, 400]), cubes_at([200, 100, 400, 300]))
    == ([1, 3], [0, 1, 2, 3])
}

// Risers 0 and 1 stand at these distances from the left, and cube 2 at the third.
fn risers_at(first: Int, second: Int, product: Int) -> Stage {
  stage_of([(riser(), at(first, 0)), (riser(), at(second, 0)), (cube(), at(product, 0))])
}

test "of two risers that swap, the bare one is lifted, whatever the other's product does" {
  before = risers_at(100, 400, 400)
  expect ids(before, risers_at(400, 100, 100)) == ([0], [1, 0, 2])
  expect ids(before, risers_at(400, 100, 700)) == ([0], [2, 1, 0])
  expect ids(before, risers_at(400, 100, 400)) == ([0], [1, 0])
}

test "a product is lifted if it changes places on a riser that moves" {
  expect ids(risers_at(100, 400, 400), risers_at(100, 600, 650)) == ([2], [1, 2])
}
