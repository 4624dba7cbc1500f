import ./head { Ink }

test "the numerals can be read" {
  var cells = List.filled(5, List<Text>.filled(47, "."))
  for at, number in [0, 1, 2, 3, 4, 5, 6, 7, 8, 9, -4] {
    for stroke in numeral(number, 8 * at, 0) { cells[stroke.y / 2][stroke.x / 2] = "#" }
  }

  expect cells.map(line => line.join("")).join("\n") == """
    ###..#..###.###.#.#.###.###.###.###.###.....#.#
    #.#.##....#...#.#.#.#...#.....#.#.#.#.#.....#.#
    #.#..#..###.###.###.###.###...#.###.###.###.###
    #.#..#..#.....#...#...#.#.#...#.#.#...#.......#
    ###.###.###.###...#.###.###...#.###.###.......#
    """
}

fn cells_of(strokes: [Stroke], width: Int) -> Text {
  var cells = List.filled(5, List<Text>.filled(width / 2, "."))
  for stroke in strokes {
    for x in stroke.x..stroke.x + stroke.width by 2 { cells[stroke.y / 2][x / 2] = "#" }
  }

  cells.map(line => line.join("")).join("\n")
}

test "the letters can be read, and none looks like another or like a digit" {
  expect cells_of(caption("CGKLMNORVY0", 0, 0), caption_width("CGKLMNORVY0")) == """
    .###..####.#..#.#...#...#.#..#..##..###..#...#.#...#.###
    #....#.....#.#..#...##.##.##.#.#..#.#..#.#...#..#.#..#.#
    #....#..##.##...#...#.#.#.#.##.#..#.###..#...#...#...#.#
    #....#...#.#.#..#...#...#.#..#.#..#.#.#...#.#....#...#.#
    .###..###..#..#.###.#...#.#..#..##..#..#...#.....#...###
    """
}

test "a caption's digits are the rulers', 2 dots apart" {
  numerals = List.filled_by(10, number => numeral(number, 8 * number, 0)).flat_map(it => it)
  expect caption_width("0123456789") == 78
  expect cells_of(caption("0123456789", 0, 0), 78) == cells_of(numerals, 78)
}

test "any row's name is at most 30 dots wide" {
  for ink in Ink.all { expect caption_width("{ink.code}8") <= 30 }
}
