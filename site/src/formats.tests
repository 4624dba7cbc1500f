import ./helpers { solid_at, staircase_at, tiny_head }

test "each dot has its place, its nozzle, and the head's place" {
  layers = [
    Layer(tiny_head(), staircase_at(5, 20, 12, 2)),
    Layer(tiny_head(), solid_at(40, 0, 2, 2)),
  ]
  var csv = ""
  piece_lines = each(1, 3, 100)
  write_dots_csv(tiny_head(), layers, piece => csv.add(piece), piece_lines: piece_lines)
  expect csv.lines() == [
    "x,y,ink,row,nozzle,head_x,head_y",
    "5,20,black,K,1,5,20",
    "6,20,black,K,1,6,20",
    "11,21,cyan,C,1,1,20",
    "12,21,cyan,C,1,2,20",
    "40,0,black,K,1,40,0",
    "40,1,black,K,1,40,1",
    "41,0,cyan,C,1,31,-1",
    "41,1,cyan,C,1,31,0",
  ]
}

test "each run has its first dot and its length" {
  expect runs_csv(tiny_head(), [Layer(tiny_head(), staircase_at(5, 20, 12, 3))]).lines() == [
    "x,y,ink,row,nozzle,head_x,head_y,length",
    "5,20,black,K,1,5,20,2",
    "8,22,black,K,2,8,20,2",
    "11,21,cyan,C,1,1,20,2",
  ]
}
