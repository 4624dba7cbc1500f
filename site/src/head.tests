import ./helpers { tiny_head }

test "nozzles are listed a row at a time, each at its own depth" {
  head = tiny_head()
  names = head.nozzles().map(nozzle => head.nozzle_name(nozzle))
  expect names == ["K-1", "K-2", "K-3", "K-4", "C-1", "C-2", "C-3"]
  expect head.nozzles().map(nozzle => head.depth_of(nozzle)) == [0, 2, 4, 6, 1, 3, 5]
}

test "the swath reaches the lowest nozzle, whichever row has it" {
  var head = tiny_head()
  expect head.swath() == 7
  head.rows[1].offset = 20
  expect head.swath() == 25
}

test "rows that share an ink are numbered" {
  var head = tiny_head()
  head.rows.push(Row { ink: :black, nozzles: 1 })
  expect [0, 1, 2].map(row => head.row_name(row)) == ["K1", "C", "K2"]
}

expect tiny_head().millimeters(30).to_fixed(2) == "3.00"
