// Paints the chart on a canvas, as a head with its missing nozzles would print it.
import browser
import extra/gestures { Placement }
import ./brush { Brush }
import ./editor
import ./mark { Mark }
import ./tracer

const traced_color = "#3b5bdb"
const missing_color = "#e03131"

pub fn paint(canvas: HTMLCanvasElement, placement: Placement) {
  brush = Brush.on_blank(canvas, placement) else return
  (missing, traced) = (Set.of(editor.current.missing), tracer.traced)
  for layer in editor.layers {
    marks = layer.marks.filter(mark => brush.can_see(mark))
    gaps = marks.filter(mark => missing.has(mark.nozzle))
    if layer.block.pattern is :solid(_) {
      // Several lines can share a line of pixels, and the others mustn't fill in a streak there.
      streaks = Set.of(gaps.map(gap => (gap.nozzle.row, brush.pixel_line(gap))))
      print(brush, marks.filter(it => not streaks.has((it.nozzle.row, brush.pixel_line(it)))))
    } else {
      print(brush, marks.filter(mark => not missing.has(mark.nozzle)))
    }

    // A streak in a patch is plain to see, but a gap in a staircase is easily overlooked.
    brush.outline(gaps.filter(gap => gap.kind == :dash), missing_color)
  }

  nozzle = traced else return
  for layer in editor.layers {
    // An outline would blot out the label that it's in.
    marks = layer.marks.filter(mark => mark.nozzle == nozzle and mark.kind != :label)
    brush.outline(marks, if missing.has(nozzle) { missing_color } else { traced_color })
    if not missing.has(nozzle) { print(brush, marks) }
  }
}

fn print(brush: Brush, marks: [Mark]) {
  for at, row in editor.current.head.rows {
    brush.dip(row.ink.color)
    for mark in marks {
      if mark.nozzle.row == at { brush.draw(mark) }
    }
  }
}
