import random
import ./head { Row }
import ./helpers {
  chart_of, labeled_at, largest_head, solid_at, staircase_at, tests_every_nozzle, thick_at,
  tiny_head,
}
import ./small_charts { small_chart }
import ./standard_layout { standard_chart }

test "the standard layout follows the head" {
  var chart = standard_chart(tiny_head())
  expect change_head(edit chart, it => it.set_head(largest_head())).is_empty()
  expect chart == standard_chart(largest_head())
}

test "in a layout of one's own, a full staircase stays full and other blocks are left alone" {
  var chart = chart_of([staircase_at(5, 90, 8, 7), staircase_at(100, 0, 8, 6)])
  expect change_head(edit chart, it => it.set_head(largest_head())).is_empty()
  expect chart.blocks == [staircase_at(5, 90, 32, 5089), staircase_at(100, 0, 8, 6)]
  expect chart.paper == Paper { width: 200, height: 90 + 5089 + 28 }
}

test "a staircase that has to get wider keeps the height that it was given" {
  var chart = chart_of([staircase_at(5, 5, 8, 50)]), head = tiny_head()
  head.rows.push(Row { ink: :yellow, nozzles: 2 })
  expect change_head(edit chart, it => it.set_head(head)).is_empty()
  expect chart.blocks == [staircase_at(5, 5, 12, 50)]
}

test "a staircase moves up if even the longest page has no room below it" {
  var chart = chart_of([])
  chart.set_paper(Paper { width: 200, height: 7200 })
  chart.add(staircase_at(0, 7000, 32, 7))
  expect change_head(edit chart, it => it.set_head(largest_head())).is_empty()
  expect chart.blocks == [staircase_at(0, 7200 - 5089, 32, 5089)]
}

test "a new head keeps any chart's full staircases, and its missing nozzles" (
  seed: u32,
  head: Head,
) {
  var before = small_chart(seed)
  is_standard = each(false, true)
  if is_standard { lay_out(edit before) }

  var after = copy before
  overruns = change_head(edit after, it => it.set_head(head))
  kept = before.blocks.filter(it => it.pattern.suits(head))
  if not is_standard {
    touching = touching_pairs(kept)
    expect overruns.is_empty() == touching_pairs(after.blocks).all(pair => touching.has(pair))
  } else {
    expect overruns.is_empty()
  }

  expect after.head == head and after.missing == before.missing.filter(it => head.has(it))
  for at, block in kept {
    if block.is_full_staircase(before.head) {
      expect after.blocks[at].is_full_staircase(head)
    } else if not is_standard {
      (x, y) = (after.blocks[at].area.x, after.blocks[at].area.y)
      expect after.blocks[at] == Block { ..block, area: Area { ..block.area, x, y } }
      expect x >= block.area.x and y >= block.area.y
    }
  }
}

// Small blocks that are close together, from `corner` on. Most of the staircases are full.
fn crowded_chart(seed: u32, corner: Int) -> Chart {
  var dice = random.new(seed)
  var chart = Chart(tiny_head(), Paper { width: corner + 52, height: corner + 52 })
  for _ in 0..=dice.below(8) {
    (x, y) = (corner + dice.below(40), corner + dice.below(40))
    (width, height) = (7 + dice.below(6), 6 + dice.below(7))
    chart.add(
      if dice.below(2) == 0 {
        staircase_at(x, y, width, height)
      } else {
        solid_at(x, y, width, height)
      }
    )
  }

  chart
}

fn larger_head(pitch: Int, more_rows: Int) -> Head {
  rows = tiny_head().rows + List.filled(more_rows, Row { ink: :yellow, nozzles: 2 })
  Head { ..tiny_head(), pitch, rows }
}

// A pair that overlaps is listed a second time, with true.
fn touching_pairs(blocks: [Block]) -> List<(Int, Int, Bool)> {
  var pairs = List<(Int, Int, Bool)>()
  for first, a in blocks.map(block => block.area) {
    for second, b in blocks.map(block => block.area) {
      gap_across = max(a.x, b.x) - min(a.right(), b.right())
      gap_down = max(a.y, b.y) - min(a.bottom(), b.bottom())
      if max(gap_across, gap_down) <= 0 { pairs.push((first, second, false)) }
      if max(gap_across, gap_down) < 0 { pairs.push((first, second, true)) }
    }
  }

  pairs
}

test "no blocks come to touch or overlap when staircases grow on a page with room to spare" (
  seed: u32,
) {
  var chart = crowded_chart(seed, 0)
  touching = touching_pairs(chart.blocks)
  head = larger_head(each(1, 3, 8), each(0, 3))
  expect change_head(edit chart, it => it.set_head(head)).is_empty()
  expect touching_pairs(chart.blocks).all(pair => touching.has(pair))

  for at in 0..chart.blocks.size {
    expect fit_staircase(edit chart, at).is_empty()
    expect touching_pairs(chart.blocks).all(pair => touching.has(pair))
  }
}

// A block's edges in the model below, where they may be off any page.
data Edges { left: Int, top: Int, right: Int, bottom: Int }

fn edges_of(block: Block) -> Edges {
  Edges {
    left: block.area.x,
    top: block.area.y,
    right: block.area.right(),
    bottom: block.area.bottom(),
  }
}

fn Edges.meets(self, other: Edges) -> Bool {
  max(@left, other.left) <= min(@right, other.right)
    and max(@top, other.top) <= min(@bottom, other.bottom)
}

fn Edges.overlaps(self, other: Edges) -> Bool {
  max(@left, other.left) < min(@right, other.right)
    and max(@top, other.top) < min(@bottom, other.bottom)
}

fn Edges.moved(self, across: Int, down: Int) -> Edges {
  Edges { left: @left + across, top: @top + down, right: @right + across, bottom: @bottom + down }
}

// One staircase's turn, as README.md tells it.
fn model_turn(blocks: [Edges], at: Int, across: Int, down: Int) -> List<Edges> {
  was = blocks[at]
  grown = Edges { ..was, right: was.right + across, bottom: was.bottom + down }
  var opened = blocks.map(
    it => it.moved(
      if it.left >= was.right { across } else { 0 },
      if it.top >= was.bottom { down } else { 0 },
    )
  )
  opened[at] = grown
  is_needed = blocks.any(it => it.meets(grown) and not it.meets(was))
    or blocks.any(it => it.overlaps(grown) and not it.overlaps(was))
  if is_needed and opened.all(it => it.right <= 7200 and it.bottom <= 7200) { return opened }

  var unmoved: List<Edges> = blocks
  unmoved[at] = grown.moved(min(7200 - grown.right, 0), min(7200 - grown.bottom, 0))
  unmoved
}

test "staircases grow as a plain model's do, even at the largest page's edge" (seed: u32) {
  var chart = crowded_chart(seed, each(0, 7125, 7148))
  (pitch, more_rows) = (each(1, 3, 8), each(0, 3))
  var model = chart.blocks.map(edges_of), paper = copy chart.paper
  for at, block in chart.blocks {
    if not block.is_full_staircase(tiny_head()) { continue }
    across = max(4 * (2 + more_rows) - block.area.width, 0)
    model = model_turn(model, at, across, max(3 * pitch + 1 - block.area.height, 0))
    (right, bottom) =
      (model.map(it => it.right).max() else 0, model.map(it => it.bottom).max() else 0)
    if right > paper.width { paper.width = min(right + 28, 7200) }
    if bottom > paper.height { paper.height = min(bottom + 28, 7200) }
  }

  _ = change_head(edit chart, it => it.set_head(larger_head(pitch, more_rows)))
  expect chart.blocks.map(edges_of) == model and chart.paper == paper
}

test "staircases take their turns in the order of the list, and nothing moves back" {
  (short, tall) = (staircase_at(0, 0, 8, 7), staircase_at(20, 0, 8, 20))
  (first, second, top) = each((short, tall, 22 + 18), (tall, short, 22 + 5))
  var chart = chart_of([first, second, solid_at(0, 22, 40, 5)])
  for pitch in [8, 2] {
    expect change_head(edit chart, it => it.set_head(larger_head(pitch, 0))).is_empty()
    expect chart.blocks[2] == solid_at(0, top, 40, 5)
  }
}

test "a staircase that's fitted wider but shorter pulls no block up" {
  var chart = chart_of([staircase_at(0, 0, 4, 50), solid_at(6, 0, 5, 48), solid_at(0, 52, 30, 5)])
  expect fit_staircase(edit chart, 0).is_empty()
  expect chart.blocks == [staircase_at(0, 0, 8, 7), solid_at(10, 0, 5, 48), solid_at(0, 52, 30, 5)]
}

test "a block that only meets a staircase is pushed, but one that already overlaps it isn't" {
  (top, due) = each((6, 6), (7, 7 + 18), (8, 8 + 18))
  var chart = chart_of([staircase_at(0, 0, 8, 7), solid_at(0, top, 8, 5)])
  expect change_head(edit chart, it => it.set_head(larger_head(8, 0))).is_empty()
  expect chart.blocks[1] == solid_at(0, due, 8, 5)
}

test "a block at a staircase's corner is pushed only if it would be overlapped" {
  (more_rows, left, top) = each((0, 8, 7), (1, 8 + 4, 7 + 18))
  var chart = chart_of([staircase_at(0, 0, 8, 7), solid_at(8, 7, 5, 5)])
  expect change_head(edit chart, it => it.set_head(larger_head(8, more_rows))).is_empty()
  expect chart.blocks[1] == solid_at(left, top, 5, 5)
}

test "a staircase is reported if there's no room to push a block that it only met" {
  var chart = chart_of([staircase_at(0, 0, 8, 7)])
  chart.set_paper(largest_paper)
  chart.add(solid_at(0, 7, 8, 7190))
  expect change_head(edit chart, it => it.set_head(larger_head(8, 0))) == [0]
  expect chart.blocks == [staircase_at(0, 0, 8, 25), solid_at(0, 7, 8, 7190)]
}

test "fitting a staircase or switching its labels on reports it too, if there's no room" {
  var chart = chart_of([solid_at(100, 0, 5, 5), staircase_at(0, 0, 8, 6)])
  chart.set_paper(largest_paper)
  chart.add(solid_at(0, 7, 8, 7193))
  expect fit_staircase(edit chart, 1) == [1]
  expect switch_labels(edit chart, 1, true) == [1]
}

test "a staircase that found no room isn't reported if a later one clears it" {
  var chart = chart_of([staircase_at(0, 0, 8, 7), solid_at(0, 10, 200, 5)])
  chart.set_paper(Paper { width: 7200, height: 100 })
  chart.add(solid_at(7195, 0, 5, 5))
  is_cleared = each(false, true)
  if is_cleared { chart.add(staircase_at(50, 0, 12, 7)) }
  expect change_head(edit chart, it => it.set_head(larger_head(8, 1))).has(0) != is_cleared
  expect chart.blocks[1].area.y == if is_cleared { 28 } else { 10 }
}

test "one staircase may use up the room that the next needs" {
  var chart = chart_of([staircase_at(10, 45, 66, 50), staircase_at(31, 11, 23, 17)])
  head = Head { ..tiny_head(), pitch: 6, rows: [Row { ink: :cyan, nozzles: 433, offset: 994 }] }

  // The second grows by 3,570 dots, which would push the first's bottom edge to 7,202.
  expect change_head(edit chart, it => it.set_head(head)) == [1]
  expect chart.blocks == [staircase_at(10, 45, 66, 3587), staircase_at(31, 11, 23, 3587)]
}

test "fitting and growing allow for labels" {
  var chart = chart_of([labeled_at(0, 0, 8, 90)])
  expect fit_staircase(edit chart, 0).is_empty() and chart.blocks == [labeled_at(0, 0, 72, 45)]
  expect change_head(edit chart, it => it.set_head(larger_head(8, 1))).is_empty()
  expect chart.blocks == [labeled_at(0, 0, 108, 63)]
}

test "switching labels on never shrinks a staircase, and switching them off keeps its size" {
  (width, height, due_width, due_height) = each((8, 7, 72, 45), (90, 60, 90, 60), (90, 3, 90, 45))
  var chart = chart_of([staircase_at(0, 0, width, height)])
  expect switch_labels(edit chart, 0, true).is_empty()
  expect chart.blocks == [labeled_at(0, 0, due_width, due_height)]
  expect switch_labels(edit chart, 0, false).is_empty()
  expect chart.blocks == [staircase_at(0, 0, due_width, due_height)]
}

test "fitting and growing allow for the thickness that dashes print at" {
  var chart = chart_of([thick_at(0, 0, 8, 7, thickness: 4), solid_at(0, 8, 8, 5)])
  expect fit_staircase(edit chart, 0).is_empty() and tests_every_nozzle(chart)
  expect chart.blocks == [thick_at(0, 0, 8, 7 + 2, thickness: 4), solid_at(0, 10, 8, 5)]

  // A larger pitch leaves room for the fourth line.
  expect change_head(edit chart, it => it.set_head(larger_head(3, 0))).is_empty()
  expect chart.blocks[0] == thick_at(0, 0, 8, 10 + 3, thickness: 4) and tests_every_nozzle(chart)
}
