import ./helpers { largest_head, tests_every_nozzle }
import ./placing { is_crowding }
import ./presets

test "the standard chart tests every nozzle of any head" (head: Head) {
  expect tests_every_nozzle(standard_chart(head))
}

test "the standard chart suits the presets and the largest head, and has no blocks that crowd" {
  for head in presets.all.map(preset => preset.head) + [largest_head()] {
    chart = standard_chart(head)
    expect tests_every_nozzle(chart)
    for at, block in chart.blocks {
      expect not chart.blocks[..at].any(other => is_crowding(block.area, other.area))
    }
  }
}

test "the standard patch is as tall as its longest row needs, and the page holds it" {
  charts = presets.all.map(preset => standard_chart(preset.head))
  expect charts.map(chart => (chart.blocks[1].area.height, chart.paper.height))
    == [(192, 505), (148, 395), (270, 660), (360, 841)]
}
