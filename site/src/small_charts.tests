// Charts to generate. They're small enough to check dot by dot, and for their blocks to meet often.
import random
import ./area { Area, Paper }
import ./block { Block, Pattern }
import ./chart { Chart }
import ./head { Head, Ink, Row }
import ./mark { Thickness }
import ./row_choice { RowChoice }
import ./ruler { Direction, Ruler }
import ./solid { Solid }
import ./staircase { Staircase }

pub fn small_chart(seed: u32, thickest: Thickness = 4) -> Chart {
  // Thicknesses have dice of their own, since old_charts.tests relies on the rest of each chart.
  var dice = random.new(seed), thickness_dice = random.new(~seed)
  var rows = List<Row>()
  for _ in 0..=dice.below(8) {
    ink = Ink.all[dice.below(Ink.all.size)]
    rows.push(Row { ink, nozzles: 1 + dice.below(12), offset: dice.below(6) })
  }

  (pitch, row_gap) = (1 + dice.below(3), 1 + dice.below(30))
  var chart =
    Chart(Head { name: "", dpi: 300, pitch, row_gap, rows }, Paper { width: 130, height: 130 })
  for _ in 0..dice.below(5) {
    (row, other) = (dice.below(rows.size), dice.below(rows.size))
    choice: RowChoice = if dice.below(3) == 0 { :only(row) } else { :every_row }
    pattern: Pattern = match dice.below(4) {
      0 => :solid(Solid { rows: choice })
      1 => :ruler(Ruler {
        reference: row,
        compared: other,
        direction: Direction.all[dice.below(2)],
      })
      else => :staircase(Staircase {
        rows: choice,
        steps: 2 + dice.below(4),
        has_labels: dice.below(3) == 0,
        thickness: 1 + thickness_dice.below(thickest),
      })
    }

    (x, y) = (dice.below(60), dice.below(60))
    (width, height) = (1 + dice.below(70), 1 + dice.below(70))
    chart.add(Block { pattern, area: Area { x, y, width, height } })
  }

  for nozzle in chart.head.nozzles() { chart.set_missing(nozzle, dice.below(5) == 0) }
  chart
}
