part of ruler

// What it means for a ruler to measure. It's read along its seam, where the two rows' ticks meet.
type Side = reference | compared

spec fn Ruler.row_of(self, side: Side) -> Int {
  if side == :reference { @reference } else { @compared }
}

// A dot beside the seam, measured from the ruler's corner.
spec fn Ruler.seam_dot(self, area: Area, side: Side, along: Int) -> (Int, Int) {
  depth = @label_depth(area) + @tick_length(area) - if side == :reference { 1 } else { 0 }
  if @direction == :across { (along, depth) } else { (depth, along) }
}

spec fn Ruler.has_ink(self, area: Area, marks: [Mark], side: Side, along: Int) -> Bool {
  (x, y) = @seam_dot(area, side, along)
  row_prints_on(marks, @row_of(side), area.x + x, area.y + y)
}

// Whether two ticks meet squarely at `along`, on a print where the compared row is off by `error`.
spec fn Ruler.lines_up(self, area: Area, marks: [Mark], error: Int, along: Int) -> Bool {
  @has_ink(area, marks, :reference, along)
    and @has_ink(area, marks, :reference, along + 1)
    and @has_ink(area, marks, :compared, along - error)
    and @has_ink(area, marks, :compared, along + 1 - error)
}

// For each error within its reach, the ticks with that number line up, and no others do.
spec fn Ruler.measures(self, area: Area, marks: [Mark]) -> Bool {
  every error: Numeral {
    if error.abs() <= @reach(area) {
      every along: Int {
        @lines_up(area, marks, error, along) == (along == @tick_at(area, error))
      }
    }
  }
}

spec fn Ruler.is_on_tick(self, area: Area, side: Side, number: Numeral, along: Int) -> Bool {
  start = @tick_at(area, number) - if side == :compared { number } else { 0 }
  number.abs() <= @reach(area) and start <= along < start + tick_width
}

// Beside the seam, the strokes cover the ticks that are numbered below `end`, and nothing else.
spec fn Ruler.draws_ticks(self, area: Area, strokes: [(RowIndex, Stroke)], end: Int) -> Bool {
  every side: Side {
    every along: Int {
      (x, y) = @seam_dot(area, side, along)
      is_covered = any (row, stroke) in strokes { row == @row_of(side) and stroke.covers(x, y) }
      is_covered == any number: Numeral { number < end and @is_on_tick(area, side, number, along) }
    }
  }
}

// Only a numeral, which is clear of the seam, can be cut off at the edge of the block.
spec fn Ruler.is_whole_or_a_label(self, area: Area, stroke: Stroke) -> Bool {
  far_side = if @direction == :across { stroke.y + stroke.height } else { stroke.x + stroke.width }
  far_side <= @label_depth(area)
    or (stroke.x >= 0 and stroke.y >= 0 and stroke.ends_by(area.width, area.height))
}

spec fn Ruler.prints_ticks(self, area: Area, marks: [Mark]) -> Bool {
  every side: Side {
    every along: Int {
      @has_ink(area, marks, side, along)
        == any number: Numeral { @is_on_tick(area, side, number, along) }
    }
  }
}

proof fn ticks_are_inside(ruler: Ruler, area: Area, number: Numeral) {
  require 1 <= ruler.reach(area) and number.abs() <= ruler.reach(area)
  claim margin - 1 <= ruler.tick_at(area, number) < ruler.length(area) - margin
  claim margin - 1 <= ruler.tick_at(area, number) - number < ruler.length(area) - margin
}

proof fn ticks_measure(ruler: Ruler, area: Area, marks: [Mark]) {
  require 1 <= ruler.reach(area) and ruler.prints_ticks(area, marks)
  claim ruler.measures(area, marks)
}
