// Its dots are from (10, 20) to (14, 22).
const thick = Mark {
  kind: :dash,
  nozzle: Nozzle { row: 0, index: 0 },
  x: 10,
  y: 20,
  length: 5,
  thickness: 3,
}

test "a thick mark has each of its lines' dots" {
  expect thick.dot_count() == 15
  expect [19, 20, 22, 23].map(y => thick.covers(14, y)) == [false, true, true, false]
  expect [0, 21, 99].map(y => thick.nearest_y(y)) == [20, 21, 22]
}

test "a thick mark is inside an area only if its last line is" {
  expect thick.is_inside(Area { x: 10, y: 20, width: 5, height: 3 })
  expect not thick.is_inside(Area { x: 10, y: 20, width: 5, height: 2 })
}

test "a thick mark touches what's beside any of its lines, even at a corner" {
  expect [18, 19, 23, 24].map(y => thick.touches(Area { x: 15, y, width: 1, height: 1 }))
    == [false, true, true, false]
}
