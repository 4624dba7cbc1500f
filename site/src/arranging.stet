// Finding room for blocks, and keeping them fitted to the head.
import ./area { Area, Extent, Paper, are_apart, max_extent }
import ./block { Block, Pattern }
import ./chart { Chart, max_blocks }
import ./head { Head, Nozzle }
import ./standard_layout { margin, standard_blocks }

part growth

const smallest_paper = Paper { width: 1, height: 1 }

pub fn standard_chart(head: Head) -> Chart {
  var chart = Chart(head, smallest_paper)
  lay_out(edit chart)
  chart
}

// Replaces the blocks with the standard ones, on a page that just holds them.
pub fn lay_out(edit chart: Chart) {
  // So it tests every nozzle, as report.stet proves.
  claim chart.has_clear_staircase_at(0)
  claim chart.head == old chart.head and chart.missing == old chart.missing
  claim never panics

  chart.clear_blocks()
  chart.set_paper(smallest_paper)
  blocks = standard_blocks(chart.head)
  for at, block in blocks {
    invariant chart.blocks == blocks[..at]

    make_room(edit chart, block.area)
    chart.add(block)
  }
}

pub fn has_standard_layout(chart: Chart) -> Bool {
  standard = standard_chart(chart.head)
  chart.blocks == standard.blocks and chart.paper == standard.paper
}

// Makes a change to the head, and has the blocks follow it. The standard layout is made afresh. In
// any other, each staircase that was full grows if it has to, so that it stays full.
pub fn change_head(edit chart: Chart, make_change: fn(edit Chart)) {
  (was_standard, old_head) = (has_standard_layout(chart), copy chart.head)
  make_change(edit chart)
  if was_standard { lay_out(edit chart) } else { keep_staircases_full(edit chart, old_head) }
}

fn keep_staircases_full(edit chart: Chart, old_head: Head) {
  claim never panics
  claim chart.head == old chart.head and chart.missing == old chart.missing
  claim chart.blocks.size == old chart.blocks.size
  claim every at, was in old chart.blocks { follows(chart.blocks[at], chart.head, was, old_head) }

  for at in 0..chart.blocks.size {
    invariant every place, was in old chart.blocks {
      if place < at {
        follows(chart.blocks[place], chart.head, was, old_head)
      } else {
        chart.blocks[place] == was
      }
    }

    was_full = chart.blocks[at].is_full_staircase(old_head)
    if was_full and not chart.blocks[at].is_full_staircase(chart.head) {
      fit_staircase(edit chart, at, least_height: chart.blocks[at].area.height)
    }
  }
}

// A staircase that was full still is, and any other block is as it was.
spec fn follows(block: Block, head: Head, was: Block, old_head: Head) -> Bool {
  if was.is_full_staircase(old_head) {
    block.pattern == was.pattern
      and block.is_full_staircase(head)
      and if was.is_full_staircase(head) { block == was } else { has_grown(block.area, was.area) }
  } else {
    block == was
  }
}

// It's no smaller either way, and its corner has moved only as far as the largest page demands.
spec fn has_grown(area: Area, was: Area) -> Bool {
  area.width >= was.width
    and area.height >= was.height
    and area.x == min(was.x, max_extent - area.width)
    and area.y == min(was.y, max_extent - area.height)
}

// Makes a staircase as tall as the head, or else `least_height`, and wide enough for its steps.
pub fn fit_staircase(edit chart: Chart, at: Int, least_height: Extent = 1) {
  require 0 <= at < chart.blocks.size
  claim never panics
  claim chart.head == old chart.head and chart.missing == old chart.missing
  claim chart.blocks == (old chart.blocks).with_item_at(at, Block {
    ..old chart.blocks[at],
    area: chart.blocks[at].area,
  })

  claim if chart.blocks[at].pattern is :staircase(fitted) {
    every nozzle: Nozzle {
      if fitted.is_for(chart.head, nozzle) {
        fitted.has_room_for(chart.head, chart.blocks[at].area, nozzle)
      }
    }
  }

  // It spoils no marks, so long as the largest page has as much to spare as it grows by.
  claim if has_room_to_spare(old chart.blocks, old chart.blocks[at].area, chart.blocks[at].area) {
    stay_apart(old chart.blocks, chart.blocks)
  }

  block = chart.blocks[at]
  :staircase(stairs) = block.pattern else return
  width = max(block.area.width, stairs.least_width(chart.head))
  height = max(least_height, chart.head.swath())
  (x, y) = (min(block.area.x, max_extent - width), min(block.area.y, max_extent - height))
  area = Area { x, y, width, height }
  make_room(edit chart, area)
  chart.replace(at, Block { ..block, area })
}

// Adds a block in the first free place, and makes the page larger if that's needed.
pub fn place(edit chart: Chart, pattern: Pattern, width: Extent, height: Extent) {
  require chart.blocks.size < max_blocks and pattern.suits(chart.head)
  claim never panics
  claim chart.head == old chart.head and chart.missing == old chart.missing

  spec others = old chart.blocks
  claim chart.blocks.size == others.size + 1 and chart.blocks[..others.size] == others
  claim chart.blocks.last() is some(added)
    and (added.pattern, added.area.width, added.area.height) == (pattern, width, height)

  // It spoils no other block's marks, if the largest page has room to their right or below them.
  claim if has_room_past(others, width, height) {
    every other in others { are_apart(other.area, chart.blocks[others.size].area) }
  }

  // The page gets wider only if it can't get long enough.
  area = free_area(chart, width, height, min(max(chart.paper.width, margin + width), max_extent))
    else free_area(chart, width, height, max_extent)
    else Area { x: 0, y: 0, width, height }
  make_room(edit chart, area)
  chart.add(Block { pattern, area })
}

spec fn has_room_past(blocks: [Block], width: Int, height: Int) -> Bool {
  fits_beside = every block in blocks { block.area.right() + margin + width <= max_extent }
  fits_below = every block in blocks { block.area.bottom() + margin + height <= max_extent }
  margin + max(width, height) <= max_extent and (fits_beside or fits_below)
}

fn free_area(chart: Chart, width: Extent, height: Extent, widest: Extent) -> Area? {
  // A new block that finds room spoils no other's marks.
  claim if result is some(area) {
    every block in chart.blocks { are_apart(block.area, area) }
  }

  claim if widest == max_extent and has_room_past(chart.blocks, width, height) {
    result is not none
  }

  lefts = ([margin] + chart.blocks.map(block => block.area.right() + margin)).sorted()
  tops = ([margin] + chart.blocks.map(block => block.area.bottom() + margin)).sorted()

  // If there's room past the blocks, the search can't get beyond one of these two corners.
  spec far_left = lefts[lefts.size - 1]
  spec far_top = tops[tops.size - 1]
  spec fits_beside = far_left + width <= widest and margin + height <= max_extent
  spec fits_below = margin + width <= widest and far_top + height <= max_extent

  for row, y in tops {
    invariant not (fits_beside and tops[..row].has(margin))
    invariant not (fits_below and tops[..row].has(far_top))

    for column, x in lefts {
      invariant not (fits_beside and y == margin and lefts[..column].has(far_left))
      invariant not (fits_below and y == far_top and lefts[..column].has(margin))

      if x + width > widest or y + height > max_extent { continue }
      area = Area { x, y, width, height }
      if not chart.blocks.any(block => is_crowding(block.area, area)) { return area }
    }
  }

  none
}

fn is_crowding(a: Area, b: Area) -> Bool {
  is_near_across = a.x < b.right() + margin and b.x < a.right() + margin
  is_near_across and a.y < b.bottom() + margin and b.y < a.bottom() + margin
}

fn make_room(edit chart: Chart, area: Area) {
  var paper = copy chart.paper
  if area.right() > paper.width { paper.width = min(area.right() + margin, max_extent) }
  if area.bottom() > paper.height { paper.height = min(area.bottom() + margin, max_extent) }
  chart.set_paper(paper)
}
