part of formats

// What the exported files have to hold.
spec data Dot { nozzle: Nozzle, x: Int, y: Int }

spec fn lines_of(mark: Mark) -> List<Int> { range_list(mark.y, mark.y + mark.thickness) }

spec fn dots_along(mark: Mark, y: Int) -> List<Dot> {
  range_list(0, mark.length).map(at => Dot { nozzle: mark.nozzle, x: mark.x + at, y })
}

spec fn dots_in(mark: Mark) -> List<Dot> { lines_of(mark).flat_map(y => dots_along(mark, y)) }

// No head can export a dot of a row that it lacks, but a proof needs an answer for every dot.
spec fn dot_fields(head: Head, dot: Dot) -> [u8] {
  if dot.nozzle.row >= head.rows.size { return "" }
  head_x = dot.x - dot.nozzle.row * head.row_gap
  head_y = dot.y - head.rows[dot.nozzle.row].offset - dot.nozzle.index * head.pitch
  "{dot.x},{dot.y},{nozzle_fields(head, dot.nozzle)},{head_x},{head_y}"
}

spec fn dot_line(head: Head, dot: Dot) -> [u8] { dot_fields(head, dot) + "\n" }

// Whether these are the dots' lines, one for each.
spec fn spell(lines: [Text], head: Head, dots: [Dot]) -> Bool {
  lines.size == dots.size and every at, line in lines { line == dot_line(head, dots[at]) }
}

spec fn run_line(head: Head, mark: Mark, y: Int) -> [u8] {
  dot_fields(head, Dot { nozzle: mark.nozzle, x: mark.x, y }) + ",{mark.length}\n"
}

spec fn run_lines(head: Head, mark: Mark) -> [u8] {
  lines_of(mark).flat_map(y => run_line(head, mark, y))
}

// A nozzle has as many dots in the runs as it has firings in the report.
pub proof fn the_dots_are_the_firings(layers: [Layer], nozzle: Nozzle) {
  claim dots_on(layers).count(dot => dot.nozzle == nozzle) == Coverage(layers).firings(nozzle)

  count_in_layers(layers, nozzle)
}

spec fn dots_on(layers: [Layer]) -> List<Dot> {
  layers.flat_map(layer => layer.marks.flat_map(dots_in))
}

proof fn count_in_layers(layers: [Layer], nozzle: Nozzle) {
  claim dots_on(layers).count(dot => dot.nozzle == nozzle)
    == layers.sum(layer => dots_of(layer.marks, nozzle))

  if layers.last() is some(last) {
    count_in_layers(layers[..layers.size - 1], nozzle)
    count_in_marks(last.marks, nozzle)
  }
}

proof fn count_in_marks(marks: [Mark], nozzle: Nozzle) {
  claim marks.flat_map(dots_in).count(dot => dot.nozzle == nozzle) == dots_of(marks, nozzle)

  if marks.last() is some(last) {
    count_in_marks(marks[..marks.size - 1], nozzle)
    count_in_lines(last, lines_of(last), nozzle)
  }
}

proof fn count_in_lines(mark: Mark, lines: [Int], nozzle: Nozzle) {
  claim lines.flat_map(y => dots_along(mark, y)).count(dot => dot.nozzle == nozzle)
    == if mark.nozzle == nozzle { mark.length * lines.size } else { 0 }

  if not lines.is_empty() { count_in_lines(mark, lines[..lines.size - 1], nozzle) }
}
