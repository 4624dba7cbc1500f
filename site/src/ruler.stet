// The alignment ruler, which is a vernier. Two rows each print a line of ticks, and the compared
// row's are one dot closer together. If that row lands 3 dots too far right, or too low, the pair
// of ticks at 3 lines up.
import json { Json }
import ./area { Area }
import ./head { Head, RowIndex }
import ./lettering { Numeral, Stroke, numeral, numeral_height, numeral_width, widest_numeral }
import ./mark { Mark }
import ./solid { nozzle_for_line }

const longest_reach = 9
const tick_width = 2
const shortest_tick = 8
const numeral_gap = 4

// This is over twice the longest reach, so that two pairs of ticks can't line up at once.
const least_spacing = 20

// The room at each end, for half of a numeral.
const margin = 8

pub type Direction = across | down
pub Direction is Json

pub data Ruler is Json { reference: RowIndex, compared: RowIndex, direction: Direction = :across }

fn Ruler.length(self, area: Area) -> Int {
  if @direction == :across { area.width } else { area.height }
}

fn Ruler.depth(self, area: Area) -> Int {
  if @direction == :across { area.height } else { area.width }
}

// Each row's ticks need a dot of the ruler's depth.
pub fn Ruler.has_room_for_both_rows(self, area: Area) -> Bool { @depth(area) >= 2 }

// The ticks go from -reach to reach, so a longer ruler can measure a larger error.
pub fn Ruler.reach(self, area: Area) -> Numeral {
  ((@length(area) - 2 * margin) / (2 * least_spacing)).clamp(0, longest_reach)
}

// Where the reference row's tick begins, along the ruler.
fn Ruler.tick_at(self, area: Area, number: Int) -> Int {
  spacing = (@length(area) - 2 * margin) / max(2 * @reach(area), 1)
  (@length(area) - tick_width) / 2 + number * spacing
}

// The number of the ticks that are nearest to a dot of the page.
pub fn Ruler.reading_at(self, area: Area, x: Int, y: Int) -> Int {
  along = if @direction == :across { x - area.x } else { y - area.y }
  var nearest = 0
  for number in -@reach(area)..=@reach(area) {
    distance = (@tick_at(area, number) - along).abs()
    if distance < (@tick_at(area, nearest) - along).abs() { nearest = number }
  }

  nearest
}

fn Ruler.tick(self, along: Int, from: Int, length: Int) -> Stroke {
  match @direction {
    :across => Stroke { x: along, y: from, width: tick_width, height: length }
    :down => Stroke { x: from, y: along, width: length, height: tick_width }
  }
}

fn Ruler.label(self, number: Numeral, along: Int) -> List<Stroke> {
  middle = along + tick_width / 2
  match @direction {
    :across => numeral(number, middle - numeral_width(number) / 2, 0)
    :down => numeral(number, widest_numeral - numeral_width(number), middle - numeral_height / 2)
  }
}

// Each stroke comes with the row that prints it. A thin ruler does without numerals.
fn Ruler.strokes(self, area: Area) -> List<(RowIndex, Stroke)> {
  claim every (row, _) in result { row == @reference or row == @compared }

  depth = @depth(area)
  label_depth = numeral_gap + if @direction == :across { numeral_height } else { widest_numeral }
  has_labels = depth >= label_depth + 2 * shortest_tick
  start = if has_labels { label_depth } else { 0 }
  length = max((depth - start) / 2, 1)

  var strokes = List<(RowIndex, Stroke)>()
  for number in -@reach(area)..=@reach(area) {
    along = @tick_at(area, number)
    strokes.push((@reference, @tick(along, start, length)))
    strokes.push((@compared, @tick(along - number, start + length, length)))
    if not has_labels { continue }
    for stroke in @label(number, along) { strokes.push((@reference, stroke)) }
  }

  strokes
}

pub fn Ruler.marks(self, head: Head, area: Area) -> List<Mark> {
  require @reference < head.rows.size and @compared < head.rows.size
  claim every mark in result { head.has(mark.nozzle) and mark.is_inside(area) }

  var marks = List<Mark>()
  for (row, stroke) in @strokes(area) {
    for line in max(stroke.y, 0)..stroke.y + stroke.height {
      nozzle = nozzle_for_line(head, row, line)
      mark = Mark { nozzle, x: area.x + stroke.x, y: area.y + line, length: stroke.width }
      if mark.is_inside(area) { marks.push(mark) }
    }
  }

  marks
}
