// Keeping staircases fitted to the head, and moving the blocks that are in their way.
import ./area { Area, Extent, Paper, are_apart, largest_paper, max_extent, share_a_dot }
import ./block { Block }
import ./chart { Chart, max_blocks, smallest_paper_for }
import ./head { Head, Nozzle }
import ./staircase { Staircase }
import ./standard_layout { has_standard_layout, lay_out }

part growth

// The positions of the staircases that a change has run under other blocks, because the largest
// page had no room to push those aside.
pub type Overruns = List<Int>

// Makes a change to the head, and has the blocks follow it. The standard layout is made afresh. In
// any other, each staircase that was full grows if it has to, so that it stays full.
pub fn change_head(edit chart: Chart, make_change: fn(edit Chart)) -> Overruns {
  (was_standard, old_head) = (has_standard_layout(chart), copy chart.head)
  make_change(edit chart)
  if not was_standard { return keep_staircases_full(edit chart, old_head) }
  lay_out(edit chart)
  []
}

fn keep_staircases_full(edit chart: Chart, old_head: Head) -> Overruns {
  claim never panics
  claim chart.head == old chart.head and chart.missing == old chart.missing
  claim chart.blocks.size == old chart.blocks.size
  claim every at, was in old chart.blocks { follows(chart.blocks[at], chart.head, was, old_head) }
  claim identical(chart, old chart)
    or any was in old chart.blocks { must_grow(was, old_head, chart.head) }

  // Two blocks collide only if one of them is reported, and each report is true.
  claim stay_apart_except(old chart.blocks, chart.blocks, result)
  claim every at in result {
    0 <= at < chart.blocks.size
      and must_grow(old chart.blocks[at], old_head, chart.head)
      and hits_another(old chart.blocks, chart.blocks, at)
  }

  before = copy chart.blocks
  var overruns = List<Int>()
  for at, block in before {
    invariant chart.blocks.size == before.size
    invariant every place, was in before {
      if place < at {
        follows(chart.blocks[place], chart.head, was, old_head)
      } else {
        is_at_most_pushed(chart.blocks[place], was)
      }
    }

    invariant stay_apart_except(before, chart.blocks, overruns)
    invariant every place in overruns {
      0 <= place < at and must_grow(before[place], old_head, chart.head)
    }

    if block.is_full_staircase(old_head) and not block.is_full_staircase(chart.head) {
      overruns.append(fit_staircase(edit chart, at, least_height: block.area.height))
    }
  }

  // A later staircase may have pushed away the blocks that an earlier one ran under.
  overruns.filter(at => has_hit_another(before, chart.blocks, at))
}

fn has_hit_another(before: [Block], after: [Block], at: Int) -> Bool {
  require 0 <= at < before.size and after.size == before.size
  claim result == hits_another(before, after, at)

  for other, was in before {
    now = after[other].area
    if now.touches(after[at].area) and not was.area.touches(before[at].area) { return true }
    if now.overlaps(after[at].area) and not was.area.overlaps(before[at].area) { return true }
  }

  false
}

// Makes a staircase as tall as the head needs, or else `least_height`, and wide enough for it.
pub fn fit_staircase(edit chart: Chart, at: Int, least_height: Extent = 1) -> Overruns {
  require 0 <= at < chart.blocks.size
  claim never panics
  claim chart.head == old chart.head and chart.missing == old chart.missing

  spec before = old chart.blocks
  claim chart.blocks.size == before.size
  claim every place, was in before { chart.blocks[place].pattern == was.pattern }
  claim is_fitted(chart.blocks[at].area, before[at], chart.head, least_height)
  claim if chart.blocks[at].pattern is :staircase(fitted) {
    every nozzle: Nozzle {
      if fitted.is_for(chart.head, nozzle) {
        fitted.has_room_for(chart.head, chart.blocks[at].area, nozzle)
      }
    }
  }

  // Blocks are pushed aside just when one is in the way, and the largest page can hold the result.
  claim result.is_empty() or result == [at]
  claim result.is_empty()
    == (not is_blocked(before, at, chart.blocks[at].area)
      or can_push_aside(before, at, chart.blocks[at].area))
  claim every place, was in before {
    now = chart.blocks[at].area
    place == at
      or if result.is_empty() and is_blocked(before, at, now) {
        is_pushed(chart.blocks[place].area, was.area, before[at].area, now)
      } else {
        chart.blocks[place] == was
      }
  }

  claim page_follows(chart.paper, old chart.paper, chart.blocks)

  // No two blocks collide unless it says so.
  claim result.is_empty() == stay_apart(before, chart.blocks)

  block = chart.blocks[at]
  :staircase(stairs) = block.pattern else return []
  width = max(block.area.width, stairs.least_width(chart.head))
  height = max(least_height, stairs.least_height(chart.head))
  (x, y) = (min(block.area.x, max_extent - width), min(block.area.y, max_extent - height))
  var grown = copy chart.blocks
  grown[at].area = Area { x, y, width, height }
  with_room = if has_hit_another(chart.blocks, grown, at) {
    push_aside(chart.blocks, at, width, height)
  } else {
    some(grown)
  }

  rearrange(edit chart, with_room else grown)
  if with_room is none { [at] } else { [] }
}

// Switching labels on fits the staircase without shrinking it, and switching them off keeps its
// size.
pub fn switch_labels(edit chart: Chart, at: Int, has_labels: Bool) -> Overruns {
  require 0 <= at < chart.blocks.size
  spec before = old chart.blocks
  claim chart.head == old chart.head and chart.missing == old chart.missing
  claim chart.blocks.size == before.size and result.is_empty() == stay_apart(before, chart.blocks)
  claim result.is_empty() or result == [at]
  claim if before[at].pattern is :staircase(was) {
    now = chart.blocks[at]
    now.pattern == :staircase(Staircase { ..was, has_labels })
      and if has_labels {
        has_grown(now.area, before[at].area)
          and now.is_full_staircase(chart.head) == (was.rows == :every_row)
      } else {
        chart.paper == old chart.paper
          and every place, block in chart.blocks { block.area == before[place].area }
      }
  }

  block = copy chart.blocks[at]
  :staircase(stairs) = block.pattern else return []
  chart.replace(at, Block { ..block, pattern: :staircase(Staircase { ..stairs, has_labels }) })
  if not has_labels { return [] }
  fit_staircase(edit chart, at, least_height: block.area.height)
}

// Resizes a block where it stands, and moves those that are wholly past it by as much as it grows.
// Returns none if the largest page can't hold them all.
fn push_aside(blocks: [Block], at: Int, width: Extent, height: Extent) -> List<Block>? {
  claim if result is some(opened) {
    opened.size == blocks.size and every place, block in opened {
      block.pattern == blocks[place].pattern and largest_paper.holds(block.area)
    }
  }

  spec grown = Area { ..blocks[at].area, width, height }
  claim if result is some(opened) {
    opened[at].area == grown and every place, block in opened {
      place == at or is_pushed(block.area, blocks[place].area, blocks[at].area, grown)
    }
  }

  was = blocks[at].area
  var opened = List<Block>()
  for place, block in blocks {
    area = if place == at { Area { ..was, width, height } } else { block.area }
    x = area.x + if area.x >= was.right() { max(width - was.width, 0) } else { 0 }
    y = area.y + if area.y >= was.bottom() { max(height - was.height, 0) } else { 0 }
    if x + area.width > max_extent or y + area.height > max_extent { return none }
    opened.push(Block { ..block, area: Area { ..area, x, y } })
  }

  opened
}

fn rearrange(edit chart: Chart, blocks: [Block]) {
  proved require blocks.size <= max_blocks
  proved require every block in blocks {
    largest_paper.holds(block.area) and block.pattern.suits(chart.head)
  }

  claim chart.blocks == blocks and page_follows(chart.paper, old chart.paper, chart.blocks)

  least = smallest_paper_for(blocks)
  chart.enlarge_paper(least.width, least.height)
  chart.set_blocks(blocks)
}
