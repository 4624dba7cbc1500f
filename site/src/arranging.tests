import random
import ./coverage { Coverage }
import ./head { Row }
import ./helpers { solid_at, staircase_at, tiny_head }
import ./presets
import ./small_charts { small_chart }
import ./solid { Solid }

fn tests_every_nozzle(chart: Chart) -> Bool {
  coverage = Coverage(chart.layers())
  chart.head.nozzles().all(nozzle => coverage.standing(nozzle) == :tested)
}

fn chart_of(blocks: [Block]) -> Chart {
  var chart = Chart(tiny_head(), Paper { width: 200, height: 100 })
  for block in blocks { chart.add(block) }
  chart
}

fn largest_head() -> Head {
  Head {
    ..tiny_head(),
    pitch: 8,
    rows: List.filled(8, Row { ink: :cyan, nozzles: 512, offset: 1000 }),
  }
}

test "the standard chart tests every nozzle of any head" (head: Head) {
  expect tests_every_nozzle(standard_chart(head))
}

test "the standard chart suits the presets and the largest head, and has no blocks that crowd" {
  for head in presets.all.map(preset => preset.head) + [largest_head()] {
    chart = standard_chart(head)
    expect tests_every_nozzle(chart)
    for at, block in chart.blocks {
      expect not chart.blocks[..at].any(other => is_crowding(block.area, other.area))
    }
  }
}

test "the standard layout follows the head" {
  var chart = standard_chart(tiny_head())
  change_head(edit chart, it => it.set_head(largest_head()))
  expect chart == standard_chart(largest_head())
}

test "in a layout of one's own, a full staircase stays full and other blocks are left alone" {
  var chart = chart_of([staircase_at(5, 90, 8, 7), staircase_at(100, 0, 8, 6)])
  change_head(edit chart, it => it.set_head(largest_head()))
  expect chart.blocks == [staircase_at(5, 90, 32, 5089), staircase_at(100, 0, 8, 6)]
  expect chart.paper == Paper { width: 200, height: 90 + 5089 + 28 }
}

test "a staircase that has to get wider keeps the height that it was given" {
  var chart = chart_of([staircase_at(5, 5, 8, 50)]), head = tiny_head()
  head.rows.push(Row { ink: :yellow, nozzles: 2 })
  change_head(edit chart, it => it.set_head(head))
  expect chart.blocks == [staircase_at(5, 5, 12, 50)]
}

test "a staircase moves up if even the longest page has no room below it" {
  var chart = chart_of([])
  chart.set_paper(Paper { width: 200, height: 7200 })
  chart.add(staircase_at(0, 7000, 32, 7))
  change_head(edit chart, it => it.set_head(largest_head()))
  expect chart.blocks == [staircase_at(0, 7200 - 5089, 32, 5089)]
}

test "new blocks go beside the others, and then below them on a longer page" {
  var chart = chart_of([])
  for _ in 0..3 { place(edit chart, :solid(Solid {}), 60, 40) }
  expect chart.blocks
    == [solid_at(28, 28, 60, 40), solid_at(116, 28, 60, 40), solid_at(28, 96, 60, 40)]
  expect chart.paper == Paper { width: 200, height: 164 }
}

test "a second staircase for a tall head goes beside the first, on a wider page" {
  var chart = standard_chart(largest_head())
  place(edit chart, copy chart.blocks[0].pattern, 768, 5089)
  expect tests_every_nozzle(chart)
  expect chart.blocks.last()?.area == Area { x: 1336, y: 28, width: 768, height: 5089 }
}

test "a block that fits nowhere goes in the corner" {
  var chart = chart_of([])
  place(edit chart, :solid(Solid {}), 7200, 7200)
  expect chart.blocks == [solid_at(0, 0, 7200, 7200)]
}

test "a new head keeps any chart's full staircases, and its findings" (seed: u32, head: Head) {
  var before = small_chart(seed)
  is_standard = each(false, true)
  if is_standard { lay_out(edit before) }

  var after = copy before
  change_head(edit after, it => it.set_head(head))
  expect after.head == head and after.missing == before.missing.filter(it => head.has(it))
  for at, block in before.blocks.filter(it => it.pattern.suits(head)) {
    if block.is_full_staircase(before.head) {
      expect after.blocks[at].is_full_staircase(head)
    } else if not is_standard {
      expect after.blocks[at] == block
    }
  }
}

// Small blocks that are close together, from `corner` on. Most of the staircases are full.
fn crowded_chart(seed: u32, corner: Int) -> Chart {
  var dice = random.new(seed)
  var chart = Chart(tiny_head(), Paper { width: corner + 52, height: corner + 52 })
  for _ in 0..=dice.below(8) {
    (x, y) = (corner + dice.below(40), corner + dice.below(40))
    (width, height) = (7 + dice.below(6), 6 + dice.below(7))
    chart.add(
      if dice.below(2) == 0 {
        staircase_at(x, y, width, height)
      } else {
        solid_at(x, y, width, height)
      }
    )
  }

  chart
}

fn larger_head(pitch: Int, more_rows: Int) -> Head {
  rows = tiny_head().rows + List.filled(more_rows, Row { ink: :yellow, nozzles: 2 })
  Head { ..tiny_head(), pitch, rows }
}

fn touching_pairs(blocks: [Block]) -> List<(Int, Int)> {
  var pairs = List<(Int, Int)>()
  for first, a in blocks.map(block => block.area) {
    for second, b in blocks.map(block => block.area) {
      gap_across = max(a.x, b.x) - min(a.right(), b.right())
      gap_down = max(a.y, b.y) - min(a.bottom(), b.bottom())
      if max(gap_across, gap_down) <= 0 { pairs.push((first, second)) }
    }
  }

  pairs
}

test "no blocks come to touch when staircases grow on a page with room to spare" (seed: u32) {
  var chart = crowded_chart(seed, 0)
  touching = touching_pairs(chart.blocks)
  head = larger_head(each(1, 3, 8), each(0, 3))
  change_head(edit chart, it => it.set_head(head))
  expect touching_pairs(chart.blocks).all(pair => touching.has(pair))

  for at in 0..chart.blocks.size {
    fit_staircase(edit chart, at)
    expect touching_pairs(chart.blocks).all(pair => touching.has(pair))
  }
}
