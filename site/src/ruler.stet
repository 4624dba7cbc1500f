// The alignment ruler, which is a vernier. Two rows each print a line of ticks, and the compared
// row's are one dot closer together. If that row lands 3 dots too far right, or too low, the pair
// of ticks at 3 lines up. A much larger error lines up ticks that aren't partners, so those at 0
// are longer than the rest, to show it.
import json { Json }
import ./area { Area }
import ./head { Head, RowIndex }
import ./lettering { Caption, caption, caption_height, caption_width }
import ./mark { Mark, row_prints_on }
import ./stroke { Stroke, fill }

part vernier

const longest_reach = 9
const tick_width = 2
const shortest_tick = 8
const numeral_gap = 4
const widest_numeral = caption_width("-9")

// This is over twice the longest reach, so that two pairs of ticks can't line up at once.
const least_spacing = 20

// The room at each end, for half of a numeral.
const margin = 8

// A long tick needs two dots to stand out from a short one, and each row has one.
pub const least_depth = 4

// The number of a pair of ticks.
pub type Numeral = Int where -longest_reach <= it <= longest_reach

// The width and the strokes of each, from the lowest. They're lettered just once, since every step
// of a drag makes every ruler again.
const numerals = List.filled_by(2 * longest_reach + 1, at => {
  text: Caption = "{at - longest_reach}"
  (caption_width(text), caption(text, 0, 0, :cell_by_cell))
})

pub type Direction = across | down
pub Direction is Json

pub data Ruler is Json { reference: RowIndex, compared: RowIndex, direction: Direction = :across }

fn Ruler.length(self, area: Area) -> Int {
  if @direction == :across { area.width } else { area.height }
}

fn Ruler.depth(self, area: Area) -> Int {
  if @direction == :across { area.height } else { area.width }
}

pub fn Ruler.shows_long_ticks(self, area: Area) -> Bool { @depth(area) >= least_depth }

// The ticks go from -reach to reach, so a longer ruler can measure a larger error.
pub fn Ruler.reach(self, area: Area) -> Numeral {
  ((@length(area) - 2 * margin) / (2 * least_spacing)).clamp(0, longest_reach)
}

// The least ruler that measures has the ticks from -1 to 1, and two lines for each row.
pub spec fn Ruler.can_measure(self, area: Area) -> Bool {
  @length(area) >= 56 and @depth(area) >= 4
}

// The distance from one of the reference row's ticks to the next.
fn Ruler.spacing(self, area: Area) -> Int {
  (@length(area) - 2 * margin) / max(2 * @reach(area), 1)
}

// Where the reference row's tick begins, along the ruler.
fn Ruler.tick_at(self, area: Area, number: Int) -> Int {
  (@length(area) - tick_width) / 2 + number * @spacing(area)
}

// The number of the ticks that are nearest to a dot of the page.
pub fn Ruler.reading_at(self, area: Area, x: Int, y: Int) -> Int {
  // Any dot of either row's tick reads as that tick's number.
  spec place = if @direction == :across { x - area.x } else { y - area.y }
  claim every side: Side {
    every tick: Numeral {
      if @is_on_tick(area, side, tick, place) { result == tick }
    }
  }

  along = if @direction == :across { x - area.x } else { y - area.y }
  var nearest: Numeral = 0
  for number in -@reach(area)..@reach(area) + 1 {
    invariant every side: Side {
      every tick: Numeral {
        if tick < number and @is_on_tick(area, side, tick, along) { nearest == tick }
      }
    }

    distance = (@tick_at(area, number) - along).abs()
    if distance < (@tick_at(area, nearest) - along).abs() { nearest = number }
  }

  nearest
}

fn Ruler.tick(self, along: Int, from: Int, length: Int) -> Stroke {
  match @direction {
    :across => Stroke { x: along, y: from, width: tick_width, height: length }
    :down => Stroke { x: from, y: along, width: length, height: tick_width }
  }
}

fn Ruler.numeral_beside(self, number: Numeral, along: Int) -> List<Stroke> {
  claim every stroke in result {
    if @direction == :across {
      stroke.y + stroke.height <= caption_height
    } else {
      stroke.x + stroke.width <= widest_numeral
    }
  }

  (width, strokes) = numerals[number + longest_reach]
  middle = along + tick_width / 2
  (x, y) = match @direction {
    :across => (middle - width / 2, 0)
    :down => (widest_numeral - width, middle - caption_height / 2)
  }

  strokes.map(stroke => Stroke { ..stroke, x: x + stroke.x, y: y + stroke.y })
}

// The depth that the numerals take up. A thin ruler does without them.
fn Ruler.numeral_depth(self, area: Area) -> Int {
  needed = numeral_gap + if @direction == :across { caption_height } else { widest_numeral }
  if @depth(area) >= needed + 2 * shortest_tick { needed } else { 0 }
}

// The depth that each row's ticks have to themselves.
fn Ruler.row_depth(self, area: Area) -> Int { max((@depth(area) - @numeral_depth(area)) / 2, 1) }

fn Ruler.tick_length(self, area: Area, number: Int) -> Int {
  if number == 0 { @row_depth(area) } else { max(@row_depth(area) * 2 / 3, 1) }
}

// Each stroke comes with the row that prints it.
fn Ruler.strokes(self, area: Area) -> List<(RowIndex, Stroke)> {
  claim every (row, _) in result { row == @reference or row == @compared }
  claim @draws_ticks(area, result, @reach(area) + 1)
  claim if @can_measure(area) {
    every (_, stroke) in result { @is_whole_or_a_numeral(area, stroke) }
  }

  seam = @numeral_depth(area) + @row_depth(area)
  var strokes = List<(RowIndex, Stroke)>()
  for number in -@reach(area)..@reach(area) + 1 {
    invariant @draws_ticks(area, strokes, number)

    along = @tick_at(area, number)
    prove if @can_measure(area) {
      0 <= min(along, along - number) and max(along, along - number) + tick_width <= @length(area)
    } by {
      ticks_are_inside(self, area, number)
    }

    length = @tick_length(area, number)
    strokes.push((@reference, @tick(along, seam - length, length)))
    strokes.push((@compared, @tick(along - number, seam, length)))
    if @numeral_depth(area) == 0 { continue }
    for stroke in @numeral_beside(number, along) {
      invariant @draws_ticks(area, strokes, number + 1)

      strokes.push((@reference, stroke))
    }
  }

  strokes
}

pub fn Ruler.marks(self, head: Head, area: Area) -> List<Mark> {
  require @reference < head.rows.size and @compared < head.rows.size
  claim every mark in result {
    mark.kind == :ruler_line and head.has(mark.nozzle) and mark.is_inside(area)
  }

  claim every mark in result {
    mark.nozzle.row == @reference or mark.nozzle.row == @compared
  }

  claim if @can_measure(area) { @measures(area, result) }

  marks = fill(head, area, @strokes(area), :ruler_line)

  // Past the numerals are the ticks and nothing else, so the rest follows from where the ticks are.
  prove if @can_measure(area) { @prints_ticks(area, marks) }
  prove if @can_measure(area) { @measures(area, marks) } by { ticks_measure(self, area, marks) }
  marks
}
