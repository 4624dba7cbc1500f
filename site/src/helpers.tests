// Heads, blocks and charts for the tests of the rules.
import ./area { Area, Paper }
import ./block { Block, Pattern }
import ./chart { Chart }
import ./coverage { Coverage }
import ./head { Head, Row }
import ./layer { Layer }
import ./mark { Mark, Thickness }
import ./ruler { Ruler }
import ./solid { Solid }
import ./staircase { Staircase }

// This head is small enough to work out by hand. Its black nozzles are at depths 0, 2, 4 and 6, and
// its cyan ones at 1, 3 and 5.
pub fn tiny_head() -> Head {
  Head {
    name: "Tiny",
    dpi: 254,
    pitch: 2,
    row_gap: 10,
    rows: [Row { ink: :black, nozzles: 4 }, Row { ink: :cyan, nozzles: 3, offset: 1 }],
  }
}

pub fn largest_head() -> Head {
  Head {
    ..tiny_head(),
    pitch: 8,
    rows: List.filled(8, Row { ink: :cyan, nozzles: 512, offset: 1000 }),
  }
}

// Draws an area as text, with the last digit of its nozzle's number for each dot.
pub fn sketch(marks: [Mark], area: Area) -> Text {
  var lines = List.filled(area.height, List<Text>.filled(area.width, "."))
  for mark in marks {
    for y in mark.y..mark.bottom() {
      for x in mark.x..mark.end() {
        edit dot = lines[y - area.y][x - area.x]
        dot = if dot == "." { "{(mark.nozzle.index + 1) % 10}" } else { "!" }
      }
    }
  }

  lines.map(line => line.join("")).join("\n")
}

// For the tiny head, this is full from 8 by 7 dots.
pub fn staircase_at(x: Int, y: Int, width: Int, height: Int) -> Block {
  Block { pattern: :staircase(Staircase { steps: 2 }), area: Area { x, y, width, height } }
}

// With labels, it's full from 72 by 45.
pub fn labeled_at(x: Int, y: Int, width: Int, height: Int) -> Block {
  pattern = Pattern.staircase(Staircase { steps: 2, has_labels: true })
  Block { pattern, area: Area { x, y, width, height } }
}

// Its dashes can be up to 3 dots thick, and it needs one more dot of height for each extra line.
pub fn thick_at(x: Int, y: Int, width: Int, height: Int, thickness: Thickness = 3) -> Block {
  pattern = Pattern.staircase(Staircase { steps: 2, thickness })
  Block { pattern, area: Area { x, y, width, height } }
}

pub fn solid_at(x: Int, y: Int, width: Int, height: Int) -> Block {
  Block { pattern: :solid(Solid {}), area: Area { x, y, width, height } }
}

pub fn ruler_at(x: Int, y: Int, width: Int, height: Int) -> Block {
  Block { pattern: :ruler(Ruler { reference: 0, compared: 1 }), area: Area { x, y, width, height } }
}

// A chart of the tiny head, on a page of 200 by 100.
pub fn chart_of(blocks: [Block]) -> Chart {
  var chart = Chart(tiny_head(), Paper { width: 200, height: 100 })
  for block in blocks { chart.add(block) }
  chart
}

pub fn tests_every_nozzle(chart: Chart) -> Bool {
  coverage = Coverage(chart.layers())
  chart.head.nozzles().all(nozzle => coverage.standing(nozzle) == :tested)
}

// What the blocks print with the tiny head.
pub fn layers_of(blocks: [Block]) -> List<Layer> { blocks.map(block => Layer(tiny_head(), block)) }

// What's said of each reading, on a ruler that compares a row with another.
pub fn when_it_counts(row: Str, against: Str) -> Text {
  "A reading counts only if {row}'s long tick is nearer to {against}'s long tick than to any of "
    + "{against}'s others. Otherwise the error is beyond the ruler's reach, on the side where "
    + "{row}'s long tick lies."
}

pub const thin_warning = "It's too thin to show long ticks at 0. Make it at least 4 dots deep."
