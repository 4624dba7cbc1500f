import ./head { Ink }

test "the numerals can be read" {
  var cells = List.filled(5, List<Text>.filled(47, "."))
  for at, number in [0, 1, 2, 3, 4, 5, 6, 7, 8, 9, -4] {
    for stroke in caption("{number}", 8 * at, 0, :cell_by_cell) {
      cells[stroke.y / 2][stroke.x / 2] = "#"
    }
  }

  expect cells.map(line => line.join("")).join("\n") == """
    ###..#..###.###.#.#.###.###.###.###.###.....#.#
    #.#.##....#...#.#.#.#...#.....#.#.#.#.#.....#.#
    #.#..#..###.###.###.###.###...#.###.###.###.###
    #.#..#..#.....#...#...#.#.#...#.#.#...#.......#
    ###.###.###.###...#.###.###...#.###.###.......#
    """
}

fn cells_of(strokes: [Stroke], width: Int) -> Text {
  var cells = List.filled(5, List<Text>.filled(width / 2, "."))
  for stroke in strokes {
    for x in stroke.x..stroke.x + stroke.width by 2 { cells[stroke.y / 2][x / 2] = "#" }
  }

  cells.map(line => line.join("")).join("\n")
}

test "the letters can be read, and none looks like another or like a digit" {
  expect cells_of(caption("CGKLMNORVY0", 0, 0, :joined), caption_width("CGKLMNORVY0")) == """
    .###..####.#..#.#...#...#.#..#..##..###..#...#.#...#.###
    #....#.....#.#..#...##.##.##.#.#..#.#..#.#...#..#.#..#.#
    #....#..##.##...#...#.#.#.#.##.#..#.###..#...#...#...#.#
    #....#...#.#.#..#...#...#.#..#.#..#.#.#...#.#....#...#.#
    .###..###..#..#.###.#...#.#..#..##..#..#...#.....#...###
    """
}

test "digits are 2 dots apart, and have the same dots whether or not their cells are joined" {
  numerals = List
    .filled_by(10, number => caption("{number}", 8 * number, 0, :cell_by_cell))
    .flat_map(it => it)
  expect caption_width("0123456789") == 78
  expect cells_of(caption("0123456789", 0, 0, :joined), 78) == cells_of(numerals, 78)
}

// The width and the left edge of each stroke along the top of a 0.
fn top_of_zero(joining: Joining) -> Text {
  top = caption("0", 0, 0, joining).filter(stroke => stroke.y == 0)
  top.map(stroke => "{stroke.width} at {stroke.x}").join(", ")
}

test top_of_zero {
  :joined       => "6 at 0"
  :cell_by_cell => "2 at 0, 2 at 2, 2 at 4"
}

test "any row's name is at most 30 dots wide" {
  for ink in Ink.all { expect caption_width("{ink.code}8") <= 30 }
}
