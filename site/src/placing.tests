import ./area { Paper }
import ./helpers { chart_of, largest_head, solid_at, tests_every_nozzle }
import ./solid { Solid }
import ./standard_layout { standard_chart }

test "new blocks go beside the others, and then below them on a longer page" {
  var chart = chart_of([])
  for _ in 0..3 { place(edit chart, :solid(Solid {}), 60, 40) }
  expect chart.blocks
    == [solid_at(28, 28, 60, 40), solid_at(116, 28, 60, 40), solid_at(28, 96, 60, 40)]
  expect chart.paper == Paper { width: 200, height: 164 }
}

test "a second staircase for a tall head goes beside the first, on a wider page" {
  var chart = standard_chart(largest_head())
  place(edit chart, copy chart.blocks[0].pattern, 768, 5089)
  expect tests_every_nozzle(chart)
  expect chart.blocks.last()?.area == Area { x: 1336, y: 28, width: 768, height: 5089 }
}

test "a block that fits nowhere goes in the corner" {
  var chart = chart_of([])
  place(edit chart, :solid(Solid {}), 7200, 7200)
  expect chart.blocks == [solid_at(0, 0, 7200, 7200)]
}
