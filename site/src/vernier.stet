part of ruler

// What it means for a ruler to measure. It's read along its seam, where the two rows' ticks meet.
type Side = reference | compared

spec fn Ruler.row_of(self, side: Side) -> Int {
  if side == :reference { @reference } else { @compared }
}

// A dot on one side of the seam, measured from the ruler's corner. Beside the seam, `away` is 0.
spec fn Ruler.dot(self, area: Area, side: Side, along: Int, away: Int) -> (Int, Int) {
  seam = @numeral_depth(area) + @row_depth(area)
  depth = if side == :reference { seam - 1 - away } else { seam + away }
  if @direction == :across { (along, depth) } else { (depth, along) }
}

spec fn Ruler.has_ink(self, area: Area, marks: [Mark], side: Side, along: Int, away: Int) -> Bool {
  (x, y) = @dot(area, side, along, away)
  row_prints_on(marks, @row_of(side), area.x + x, area.y + y)
}

// Whether a tick begins at `along`.
spec fn Ruler.has_tick(self, area: Area, marks: [Mark], side: Side, along: Int) -> Bool {
  @has_ink(area, marks, side, along, 0) and @has_ink(area, marks, side, along + 1, 0)
}

spec fn Ruler.has_long_tick(self, area: Area, marks: [Mark], side: Side, along: Int) -> Bool {
  @has_tick(area, marks, side, along) and @has_ink(area, marks, side, along, @row_depth(area) - 1)
}

// Whether two ticks meet squarely at `along`, on a print where the compared row is off by `error`.
spec fn Ruler.lines_up(self, area: Area, marks: [Mark], error: Int, along: Int) -> Bool {
  @has_tick(area, marks, :reference, along) and @has_tick(area, marks, :compared, along - error)
}

// Whether, on that print, the compared row's long tick is nearer to the reference row's long tick
// than to any of that row's others.
spec fn Ruler.reading_counts(self, area: Area, marks: [Mark], error: Int) -> Bool {
  any compared: Int {
    @has_long_tick(area, marks, :compared, compared) and any long: Int {
      @has_long_tick(area, marks, :reference, long) and every other: Int {
        if other != long and @has_tick(area, marks, :reference, other) {
          (compared + error - long).abs() < (compared + error - other).abs()
        }
      }
    }
  }
}

// Whatever the error, a pair lines up and counts just when it has that error's number.
spec fn Ruler.measures(self, area: Area, marks: [Mark]) -> Bool {
  every error: Int {
    every along: Int {
      (@lines_up(area, marks, error, along) and @reading_counts(area, marks, error))
        == (error.abs() <= @reach(area) and along == @tick_at(area, error))
    }
  }
}

spec fn Ruler.start_of(self, area: Area, side: Side, number: Numeral) -> Int {
  @tick_at(area, number) - if side == :compared { number } else { 0 }
}

spec fn Ruler.is_on_tick(self, area: Area, side: Side, number: Numeral, along: Int) -> Bool {
  start = @start_of(area, side, number)
  number.abs() <= @reach(area) and start <= along < start + tick_width
}

// Whether a dot belongs to one of the ticks that are numbered below `end`.
spec fn Ruler.is_tick_dot(self, area: Area, side: Side, along: Int, away: Int, end: Int) -> Bool {
  any number: Numeral {
    number < end and @is_on_tick(area, side, number, along) and away < @tick_length(area, number)
  }
}

// Past the numerals, the strokes cover the ticks that are numbered below `end`, and nothing else.
spec fn Ruler.draws_ticks(self, area: Area, strokes: [(RowIndex, Stroke)], end: Int) -> Bool {
  every side: Side {
    every along: Int {
      every away in 0..@row_depth(area) {
        (x, y) = @dot(area, side, along, away)
        is_covered = any (row, stroke) in strokes { row == @row_of(side) and stroke.covers(x, y) }
        is_covered == @is_tick_dot(area, side, along, away, end)
      }
    }
  }
}

// Only a numeral, which is clear of the seam, can be cut off at the edge of the block.
spec fn Ruler.is_whole_or_a_numeral(self, area: Area, stroke: Stroke) -> Bool {
  far_side = if @direction == :across { stroke.y + stroke.height } else { stroke.x + stroke.width }
  far_side <= @numeral_depth(area)
    or (stroke.x >= 0 and stroke.y >= 0 and stroke.ends_by(area.width, area.height))
}

spec fn Ruler.prints_ticks(self, area: Area, marks: [Mark]) -> Bool {
  every side: Side {
    every along: Int {
      every away in 0..@row_depth(area) {
        @has_ink(area, marks, side, along, away)
          == @is_tick_dot(area, side, along, away, @reach(area) + 1)
      }
    }
  }
}

proof fn ticks_are_inside(ruler: Ruler, area: Area, number: Numeral) {
  require 1 <= ruler.reach(area) and number.abs() <= ruler.reach(area)
  claim margin - 1 <= ruler.tick_at(area, number) < ruler.length(area) - margin
  claim margin - 1 <= ruler.tick_at(area, number) - number < ruler.length(area) - margin
}

// Someone who looks at the print sees each tick and no others, and only those at 0 look long.
spec fn Ruler.looks_right(self, area: Area, marks: [Mark]) -> Bool {
  every side: Side {
    every along: Int {
      is_start = any number: Numeral {
        number.abs() <= @reach(area) and along == @start_of(area, side, number)
      }

      @has_tick(area, marks, side, along) == is_start
        and @has_long_tick(area, marks, side, along) == (along == @tick_at(area, 0))
    }
  }
}

proof fn ticks_look_right(ruler: Ruler, area: Area, marks: [Mark]) {
  require ruler.can_measure(area) and ruler.prints_ticks(area, marks)
  claim ruler.looks_right(area, marks)

  // So no two ticks run together.
  prove ruler.spacing(area) >= least_spacing
}

proof fn small_errors_count(ruler: Ruler, area: Area, marks: [Mark]) {
  require ruler.can_measure(area) and ruler.looks_right(area, marks)
  claim every error: Int {
    ruler.reading_counts(area, marks, error) == (2 * error.abs() < ruler.spacing(area))
  }

  prove ruler.spacing(area) >= least_spacing
  prove ruler.has_long_tick(area, marks, :reference, ruler.tick_at(area, 0))
  prove ruler.has_long_tick(area, marks, :compared, ruler.tick_at(area, 0))
  prove ruler.has_tick(area, marks, :reference, ruler.tick_at(area, -1))
  prove ruler.has_tick(area, marks, :reference, ruler.tick_at(area, 1))
}

// An error of under half the spacing can only line a tick up with its partner.
proof fn only_partners_meet(ruler: Ruler, area: Area) {
  require ruler.can_measure(area)
  claim every reference: Numeral {
    every compared: Numeral {
      error =
        ruler.start_of(area, :reference, reference) - ruler.start_of(area, :compared, compared)
      (2 * error.abs() < ruler.spacing(area)) == (reference == compared)
    }
  }
}

proof fn ticks_measure(ruler: Ruler, area: Area, marks: [Mark]) {
  require ruler.can_measure(area) and ruler.prints_ticks(area, marks)
  claim ruler.measures(area, marks)

  // This goes from the ink to the ticks that are seen, and from those to what they read.
  ticks_look_right(ruler, area, marks)
  small_errors_count(ruler, area, marks)
  only_partners_meet(ruler, area)
}
