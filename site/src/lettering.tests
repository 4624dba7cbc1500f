test "the numerals can be read" {
  var cells = List.filled(5, List<Text>.filled(47, "."))
  for at, number in [0, 1, 2, 3, 4, 5, 6, 7, 8, 9, -4] {
    for stroke in numeral(number, 8 * at, 0) { cells[stroke.y / 2][stroke.x / 2] = "#" }
  }

  expect cells.map(line => line.join("")).join("\n") == """
    ###..#..###.###.#.#.###.###.###.###.###.....#.#
    #.#.##....#...#.#.#.#...#.....#.#.#.#.#.....#.#
    #.#..#..###.###.###.###.###...#.###.###.###.###
    #.#..#..#.....#...#...#.#.#...#.#.#...#.......#
    ###.###.###.###...#.###.###...#.###.###.......#
    """
}
