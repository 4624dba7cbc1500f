// The solid patch, which has a stripe for each of its rows.
import json { Json }
import ./area { Area }
import ./head { Head, Nozzle }
import ./mark { Mark }
import ./row_choice { RowChoice }

pub data Solid is Json { rows: RowChoice = :every_row }

// The nozzle of a row that prints a line of a filled shape, counting from the top of its block.
//
// A row fills the space between its nozzles in `pitch` passes, each one dot below the last. So each
// nozzle prints `pitch` neighboring lines. The paper then moves on, and the first nozzle starts
// again.
pub fn nozzle_for_line(head: Head, row: Int, line: Int) -> Nozzle {
  require 0 <= row < head.rows.size and line >= 0
  claim head.has(result) and result.row == row

  Nozzle { row, index: line / head.pitch % head.rows[row].nozzles }
}

pub fn Solid.marks(self, head: Head, area: Area) -> List<Mark> {
  claim every mark in result { head.has(mark.nozzle) and mark.is_inside(area) }

  panels = @rows.panel_count(head)
  var marks = List<Mark>()
  for row in 0..head.rows.size {
    panel = @rows.panel_of(row)
    left = area.x + area.width * panel / panels
    right = area.x + area.width * (panel + 1) / panels
    if not @rows.has(row) or left == right { continue }
    for line in 0..area.height {
      nozzle = nozzle_for_line(head, row, line)
      marks.push(Mark { nozzle, x: left, y: area.y + line, length: right - left })
    }
  }

  marks
}
