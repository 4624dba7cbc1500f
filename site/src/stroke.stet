import ./area { Area, Extent, max_extent }
import ./head { Head, RowIndex }
import ./mark { Kind, Mark, row_prints_on }
import ./solid { nozzle_for_line }

// A stroke may stick out of its block, but not far.
pub type Distance = Int where -max_extent <= it <= 2 * max_extent

// A filled rectangle, measured from the corner of whatever it's part of.
pub data Stroke { x: Distance, y: Distance, width: Extent, height: Extent }

pub spec fn Stroke.covers(self, x: Int, y: Int) -> Bool {
  @x <= x < @x + @width and @y <= y < @y + @height
}

pub spec fn Stroke.ends_by(self, right: Int, bottom: Int) -> Bool {
  @x + @width <= right and @y + @height <= bottom
}

// Prints each stroke with its row. One that sticks out at the side of the area is left out.
pub fn fill(head: Head, area: Area, strokes: [(RowIndex, Stroke)], kind: Kind) -> List<Mark> {
  proved require every (row, _) in strokes { row < head.rows.size }
  claim every mark in result {
    mark.kind == kind and head.has(mark.nozzle) and mark.is_inside(area)
  }

  claim every mark in result {
    mark.nozzle == nozzle_for_line(head, mark.nozzle.row, mark.y - area.y)
  }

  claim every mark in result {
    any (row, stroke) in strokes { is_line_of(mark, area, row, stroke) }
  }

  claim every (row, stroke) in strokes { is_filled(result, area, row, stroke) }
  claim every (row, stroke) in strokes { is_printed(result, area, row, stroke) }

  var marks = List<Mark>()
  for (row, stroke) in strokes {
    for line in max(stroke.y, 0)..stroke.y + stroke.height {
      nozzle = nozzle_for_line(head, row, line)
      mark = Mark { kind, nozzle, x: area.x + stroke.x, y: area.y + line, length: stroke.width }
      if mark.is_inside(area) { marks.push(mark) }
    }
  }

  marks
}

spec fn is_line_of(mark: Mark, area: Area, row: Int, stroke: Stroke) -> Bool {
  mark.nozzle.row == row
    and mark.x == area.x + stroke.x
    and mark.length == stroke.width
    and mark.thickness == 1
    and stroke.y <= mark.y - area.y < stroke.y + stroke.height
}

// Whether the marks have each line of the stroke that's within the area.
spec fn is_filled(marks: [Mark], area: Area, row: Int, stroke: Stroke) -> Bool {
  stroke.x < 0
    or stroke.x + stroke.width > area.width
    or every line in max(stroke.y, 0)..min(stroke.y + stroke.height, area.height) {
      any mark in marks {
        is_line_of(mark, area, row, stroke) and mark.y == area.y + line
      }
    }
}

// Whether the row prints on each dot of a stroke that's wholly within the area.
spec fn is_printed(marks: [Mark], area: Area, row: Int, stroke: Stroke) -> Bool {
  if stroke.x < 0 or stroke.y < 0 or not stroke.ends_by(area.width, area.height) { return true }
  every x: Int {
    every y: Int {
      if stroke.covers(x, y) { row_prints_on(marks, row, area.x + x, area.y + y) }
    }
  }
}
