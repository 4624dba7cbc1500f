// Finding a place for a new block.
import ./area { Area, Extent, are_apart, max_extent }
import ./block { Block, Pattern }
import ./chart { Chart, margin, max_blocks }

// Adds a block in the first free place, and makes the page larger if that's needed.
pub fn place(edit chart: Chart, pattern: Pattern, width: Extent, height: Extent) {
  require chart.blocks.size < max_blocks and pattern.suits(chart.head)
  claim never panics
  claim chart.head == old chart.head and chart.missing == old chart.missing

  spec others = old chart.blocks
  claim chart.blocks.size == others.size + 1 and chart.blocks[..others.size] == others
  claim chart.blocks.last() is some(added)
    and (added.pattern, added.area.width, added.area.height) == (pattern, width, height)

  // It spoils no other block's marks, if the largest page has room to their right or below them.
  claim if has_room_past(others, width, height) {
    every other in others { are_apart(other.area, chart.blocks[others.size].area) }
  }

  // The page gets wider only if it can't get long enough.
  area = free_area(chart, width, height, min(max(chart.paper.width, margin + width), max_extent))
    else free_area(chart, width, height, max_extent)
    else Area { x: 0, y: 0, width, height }
  chart.enlarge_paper(area.right(), area.bottom())
  chart.add(Block { pattern, area })
}

spec fn has_room_past(blocks: [Block], width: Int, height: Int) -> Bool {
  fits_beside = every block in blocks { block.area.right() + margin + width <= max_extent }
  fits_below = every block in blocks { block.area.bottom() + margin + height <= max_extent }
  margin + max(width, height) <= max_extent and (fits_beside or fits_below)
}

fn free_area(chart: Chart, width: Extent, height: Extent, widest: Extent) -> Area? {
  // A new block that finds room spoils no other's marks.
  claim if result is some(area) {
    every block in chart.blocks { are_apart(block.area, area) }
  }

  claim if widest == max_extent and has_room_past(chart.blocks, width, height) {
    result is not none
  }

  lefts = ([margin] + chart.blocks.map(block => block.area.right() + margin)).sorted()
  tops = ([margin] + chart.blocks.map(block => block.area.bottom() + margin)).sorted()

  // If there's room past the blocks, the search can't get beyond one of these two corners.
  spec far_left = lefts[lefts.size - 1]
  spec far_top = tops[tops.size - 1]
  spec fits_beside = far_left + width <= widest and margin + height <= max_extent
  spec fits_below = margin + width <= widest and far_top + height <= max_extent

  for row, y in tops {
    invariant not (fits_beside and tops[..row].has(margin))
    invariant not (fits_below and tops[..row].has(far_top))

    for column, x in lefts {
      invariant not (fits_beside and y == margin and lefts[..column].has(far_left))
      invariant not (fits_below and y == far_top and lefts[..column].has(margin))

      if x + width > widest or y + height > max_extent { continue }
      area = Area { x, y, width, height }
      if not chart.blocks.any(block => is_crowding(block.area, area)) { return area }
    }
  }

  none
}

// Whether two areas have less than a margin between them.
pub fn is_crowding(a: Area, b: Area) -> Bool {
  is_near_across = a.x < b.right() + margin and b.x < a.right() + margin
  is_near_across and a.y < b.bottom() + margin and b.y < a.bottom() + margin
}
