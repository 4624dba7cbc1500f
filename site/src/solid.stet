// The solid patch, which has a stripe for each of its rows.
import json { Json }
import ./area { Area }
import ./head { Head, Nozzle }
import ./mark { Mark, drops_on }
import ./row_choice { RowChoice }

pub data Solid is Json { rows: RowChoice = :every_row }

// The nozzle of a row that prints a line of a filled shape, counting from the top of its block.
//
// A row fills the space between its nozzles in `pitch` passes, each one dot below the last. So each
// nozzle prints `pitch` neighboring lines. The paper then moves on, and the first nozzle starts
// again.
pub fn nozzle_for_line(head: Head, row: Int, line: Int) -> Nozzle {
  require 0 <= row < head.rows.size and line >= 0
  claim head.has(result) and result.row == row

  // A line is printed by the nozzle that's on it or just above, once the paper has moved on.
  spec band = head.rows[row].nozzles * head.pitch
  claim 0 <= line % band - result.index * head.pitch < head.pitch

  Nozzle { row, index: line / head.pitch % head.rows[row].nozzles }
}

// Where a stripe begins, and the one before it ends. The stripes share the width evenly.
fn stripe_edge(area: Area, panel: Int, panels: Int) -> Int { area.x + area.width * panel / panels }

spec fn Solid.uses_nozzle(self, head: Head, area: Area, nozzle: Nozzle) -> Bool {
  (panel, panels) = (@rows.panel_of(nozzle.row), @rows.panel_count(head))
  head.has(nozzle)
    and @rows.has(nozzle.row)
    and stripe_edge(area, panel, panels) != stripe_edge(area, panel + 1, panels)
    and nozzle.index * head.pitch < area.height
}

pub fn Solid.marks(self, head: Head, area: Area) -> List<Mark> {
  require @rows.suits(head)
  claim every mark in result {
    mark.kind == :patch_line and head.has(mark.nozzle) and mark.is_inside(area)
  }

  // Each dot of the patch is printed exactly once.
  claim every x in area.x..area.x + area.width {
    every y in area.y..area.y + area.height { drops_on(result, x, y) == 1 }
  }

  // Each line is the right nozzle's, in the stripe of a row that the patch uses.
  claim every mark in result {
    row = mark.nozzle.row
    mark.nozzle == nozzle_for_line(head, row, mark.y - area.y) and match @rows {
      :every_row => mark.x == area.x + area.width * row / head.rows.size
      :only(chosen) => row == chosen
    }
  }

  // A row that has a stripe uses just the nozzles whose first line is in the patch.
  claim every nozzle: Nozzle {
    (any mark in result { mark.nozzle == nozzle }) == @uses_nozzle(head, area, nozzle)
  }

  panels = @rows.panel_count(head)
  var marks = List<Mark>()
  for row in 0..head.rows.size {
    // The stripes to the left are filled, and the rest is bare.
    invariant every x in area.x..area.x + area.width {
      done = match @rows {
        :every_row => row
        :only(chosen) => if chosen < row { 1 } else { 0 }
      }

      every y in area.y..area.y + area.height {
        drops_on(marks, x, y) == if x < stripe_edge(area, done, panels) { 1 } else { 0 }
      }
    }

    panel = @rows.panel_of(row)
    (left, right) = (stripe_edge(area, panel, panels), stripe_edge(area, panel + 1, panels))
    if not @rows.has(row) or left == right { continue }
    for line in 0..area.height {
      invariant every x in area.x..area.x + area.width {
        every y in area.y..area.y + area.height {
          drops_on(marks, x, y) == if x < left or (x < right and y < area.y + line) { 1 } else { 0 }
        }
      }

      invariant every other: Nozzle {
        is_reached = other.row < row or (other.row == row and other.index * head.pitch < line)
        (any mark in marks { mark.nozzle == other })
          == (is_reached and @uses_nozzle(head, area, other))
      }

      nozzle = nozzle_for_line(head, row, line)
      marks.push(Mark {
        kind: :patch_line,
        nozzle,
        x: left,
        y: area.y + line,
        length: right - left,
      })
    }
  }

  marks
}

// The nozzles of its rows whose lines would be below the patch.
pub fn Solid.too_short_for(self, head: Head, area: Area) -> List<Nozzle> {
  require @rows.suits(head)
  spec marks = @marks(head, area)

  // It blames no nozzle that prints, and misses none, unless its whole row has no stripe.
  claim every nozzle: Nozzle {
    is_left_out = head.has(nozzle)
      and @rows.has(nozzle.row)
      and every mark in marks { mark.nozzle != nozzle }
    has_stripe = any mark in marks { mark.nozzle.row == nozzle.row }
    if result.has(nozzle) { is_left_out } else { not (is_left_out and has_stripe) }
  }

  head.nozzles().filter(it => @rows.has(it.row) and it.index * head.pitch >= area.height)
}
