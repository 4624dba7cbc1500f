import ./helpers { sketch, tiny_head }
import ./presets
import ./standard_layout { standard_chart }

type Length = Int where 1 <= it <= 600

const across = Ruler { reference: 0, compared: 1 }
const down = Ruler { reference: 0, compared: 1, direction: :down }

// Where a row's ticks begin along a ruler that's too thin for numerals.
fn tick_starts(ruler: Ruler, length: Length, row: Int) -> List<Int> {
  is_across = ruler.direction == :across
  (width, height) = if is_across { (length, 2) } else { (2, length) }
  marks = ruler.marks(tiny_head(), Area { x: 0, y: 0, width, height })
  places = marks.filter(it => it.nozzle.row == row).map(it => if is_across { it.x } else { it.y })
  places.filter(place => not places.has(place - 1))
}

test "the ticks are numbered, and only the pair at 0 lines up" {
  area = Area { x: 4, y: 6, width: 56, height: 30 }
  lines = sketch(across.marks(tiny_head(), area), area)
  expect [0, 2, 4, 6, 8, 10, 21, 22].map(at => lines.lines()[at]).join("\n") == """
    ...........11............111111................11.......
    .........2222............22..22..............2222.......
    .333333....33............33..33................33.......
    ...........44............44..44................44.......
    .........111111..........111111..............111111.....
    ........................................................
    .......33..................33..................33.......
    ........33.................33.................33........
    """
}

test "when a row lands some dots off, just the pair with that number lines up" (length: Length) {
  if length < tick_width { return }
  ruler = each(across, down)
  (reference, compared) = (tick_starts(ruler, length, 0), tick_starts(ruler, length, 1))
  reach = reference.size / 2
  expect reach == ruler.reach(Area { x: 0, y: 0, width: length, height: length })
  for error in -reach..=reach {
    lined_up = compared.map(start => start + error).filter(start => reference.has(start))
    expect lined_up == [reference[reach + error]]
  }
}

data Tick { start: Int, length: Int }

// A row's ticks as they look on paper, on a ruler that's too thin for numerals.
fn printed_ticks(ruler: Ruler, area: Area, row: Int) -> List<Tick> {
  var ink = List.filled(ruler.length(area), 0)
  for mark in ruler.marks(tiny_head(), area).filter(it => it.nozzle.row == row) {
    for x in mark.x..mark.end() {
      ink[if ruler == across { x } else { mark.y }] += 1
    }
  }

  var ticks = List<Tick>()
  for start in 1..ink.size {
    if ink[start] > ink[start - 1] { ticks.push(Tick { start, length: ink[start] }) }
  }

  ticks
}

// The numbers that someone who follows the help could read, when the compared row is off by
// `error`.
fn readings(reference: [Tick], compared: [Tick], error: Int) -> List<Int> {
  longest = reference.map(tick => tick.length).max()
  counts = compared.filter(tick => tick.length == longest).any(long => {
    nearest = reference.min_by(tick => ((long.start + error - tick.start).abs(), tick.length))
    nearest?.length == longest
  })

  var numbers = List<Int>()
  for at, tick in reference {
    if counts and compared.any(other => other.start + error == tick.start) {
      numbers.push(at - reference.size / 2)
    }
  }

  numbers
}

test "an error of any size reads truly, or is beyond reach and gives no reading" (extra: Length) {
  (ruler, length, depth) = (each(across, down), 55 + extra, each(4, 29))
  (width, height) = if ruler == across { (length, depth) } else { (depth, length) }
  area = Area { x: 0, y: 0, width, height }
  (reference, compared) = (printed_ticks(ruler, area, 0), printed_ticks(ruler, area, 1))
  for error in -length..=length {
    due: List<Int> = if error.abs() <= ruler.reach(area) { [error] } else { [] }
    expect readings(reference, compared, error) == due
  }
}

test "a longer ruler reaches further" {
  reaches = [55, 56, 216, 2000].map(width => across.reach(Area { x: 0, y: 0, width, height: 40 }))
  expect reaches == [0, 1, 5, 9]
}

test "a dot reads as the nearest pair of ticks" {
  area = Area { x: 100, y: 300, width: 96, height: 56 }
  expect [107, 128, 147, 166, 185].map(x => across.reading_at(area, x, 0)) == [-2, -1, 0, 1, 2]
  expect [307, 328, 346].map(y => down.reading_at(area, 0, y)) == [-1, 0, 1]
}

test "each tick has its own numeral beside it" {
  (ruler, area) = each(
    (across, Area { x: 0, y: 0, width: 376, height: 30 }),
    (down, Area { x: 0, y: 0, width: 34, height: 376 }),
  )

  // The tick for 0 is on dots 187 and 188, and the ticks are 20 apart.
  var due = List<(RowIndex, Stroke)>()
  for number in -9..=9 {
    (middle, width) = (188 + 20 * number, if number < 0 { 14 } else { 6 })
    (x, y) = if ruler == across { (middle - width / 2, 0) } else { (14 - width, middle - 5) }
    for stroke in caption("{number}", x, y, :cell_by_cell) { due.push((0, stroke)) }
  }

  marks = ruler.marks(tiny_head(), area)
  expect marks.filter(mark => if ruler == across { mark.y < 14 } else { mark.x < 18 })
    == fill(tiny_head(), area, due, :ruler_line)
}

// The first and last lines on which a row prints in one column of the page.
fn span_at(marks: [Mark], row: Int, x: Int) -> (Int, Int)? {
  lines = marks.filter(it => it.nozzle.row == row and it.covers(x, it.y)).map(it => it.y)
  (try lines.min(), try lines.max())
}

test "the Kestrel's first ruler has long ticks at 0, so an error of 16 can't pass for -3" {
  layer = standard_chart(presets.kestrel).layers()[2]
  expect layer.block.area == Area { x: 280, y: 285, width: 216, height: 60 }
  ticks = layer.marks.filter(mark => mark.y >= 285 + caption_height)
  for x in [387, 388] {
    expect span_at(ticks, 0, x) == (299, 321) and span_at(ticks, 1, x) == (322, 344)
  }

  // With K2 16 dots too far right, its long tick is 4 dots from this one, which has to look short.
  expect span_at(ticks, 0, 407) == (307, 321)
  expect span_at(ticks, 1, 406) == (322, 336)
}

test "on the standard ruler, an error of 3 counts, and those of 16 and 19 don't" {
  area = Area { x: 0, y: 0, width: 216, height: 4 }
  (reference, compared) = (printed_ticks(across, area, 0), printed_ticks(across, area, 1))
  expect [3, 16, 19].map(error => readings(reference, compared, error).first())
    == [some(3), none, none]
}

test "a short tick is two thirds of a long one, rounded down, and at least a dot" {
  ruler = each(across, down)
  (depth, long, short) = each((2, 1, 1), (3, 1, 1), (4, 2, 1), (7, 3, 2), (8, 4, 2), (29, 14, 9))
  (width, height) = if ruler == across { (56, depth) } else { (depth, 56) }
  ticks = printed_ticks(ruler, Area { x: 0, y: 0, width, height }, each(0, 1))
  expect ticks.map(tick => tick.length) == [short, long, short]
}
