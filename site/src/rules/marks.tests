import ./helpers { at, cube, riser, stage_of }

test "products share a mark, and a mark on a riser goes where the riser does" {
  first =
    stage_of([(cube("Tea"), at(100, 0)), (riser(), at(400, 200)), (cube("Jam"), at(420, 250))])
  second =
    stage_of([(cube("Tea"), at(620, 250)), (riser(), at(600, 200)), (cube("Jam"), at(100, 0))])
  expect lettered(marks_for([first, second])).map((mark, name) => (name, mark)) == [
    ("A", Mark { riser: none, x: 100, y: 0 }),
    ("B", Mark { riser: none, x: 400, y: 200 }),
    ("C", Mark { riser: 1, x: 120, y: 50 }),
    ("D", Mark { riser: none, x: 600, y: 200 }),
  ]
}
