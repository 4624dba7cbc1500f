// The chart that the builder proposes for a head. A full staircase runs along the top. Under it are
// a solid patch, and rulers that compare each row with the first.
import ./area { Area, Paper, are_apart, largest_paper, max_extent }
import ./block { Block }
import ./chart { Chart, margin }
import ./head { Head, Nozzle }
import ./ruler { Ruler }
import ./solid { Solid }
import ./staircase { Staircase }

pub const ruler_length = 216
pub const ruler_depth = 60
const narrowest_patch = 224
const shortest_patch = 2 * ruler_depth + margin

// A staircase starts with labels, and this wide for each row of the head.
pub const stairs_width_per_row = 160
pub const standard_stairs = Staircase { has_labels: true }

const smallest_paper = Paper { width: 1, height: 1 }

pub fn standard_chart(head: Head) -> Chart {
  var chart = Chart(head, smallest_paper)
  lay_out(edit chart)
  chart
}

// Replaces the blocks with the standard ones, on a page that just holds them.
pub fn lay_out(edit chart: Chart) {
  // So it tests every nozzle, as report.stet proves.
  claim chart.has_clear_staircase_at(0)
  claim chart.head == old chart.head and chart.missing == old chart.missing
  claim never panics

  chart.clear_blocks()
  chart.set_paper(smallest_paper)
  blocks = standard_blocks(chart.head)
  for at, block in blocks {
    invariant chart.blocks == blocks[..at]

    chart.enlarge_paper(block.area.right(), block.area.bottom())
    chart.add(block)
  }
}

pub fn has_standard_layout(chart: Chart) -> Bool {
  standard = standard_chart(chart.head)
  chart.blocks == standard.blocks and chart.paper == standard.paper
}

fn standard_blocks(head: Head) -> List<Block> {
  claim 2 <= result.size <= 2 + head.rows.size and result[0].is_full_staircase(head)
  claim every at, block in result { at == 0 or are_apart(result[0].area, block.area) }
  claim every block in result {
    block.pattern.suits(head) and largest_paper.holds(block.area)
  }

  least_width = narrowest_patch + 2 * ruler_length + ruler_depth + 3 * margin
  width = max(least_width, stairs_width_per_row * head.rows.size)
  height = standard_stairs.least_height(head)
  top = height + 2 * margin
  rulers = standard_rulers(head, margin + width, top)
  patch_end = if rulers.first() is some(ruler) { ruler.area.x - margin } else { margin + width }

  stairs = Area { x: margin, y: margin, width, height }
  patch = Area { x: margin, y: top, width: patch_end - margin, height: patch_height(head, top) }
  [
    Block { pattern: :staircase(standard_stairs), area: stairs },
    Block { pattern: :solid(Solid {}), area: patch },
  ] + rulers
}

// Any dead nozzle leaves a streak in the standard patch, unless the largest page is too short.
pub proof fn the_standard_patch_uses_every_nozzle(head: Head, nozzle: Nozzle) {
  require head.has(nozzle)

  spec patch = standard_blocks(head)[1]
  claim patch.pattern is :solid(_)
  claim patch.area.bottom() == 7200 - 28 or any mark in patch.marks(head) { mark.nozzle == nozzle }
}

// Each nozzle prints `pitch` lines of a patch, so the longest row needs the most.
fn patch_height(head: Head, top: Int) -> Int {
  var needed = lower_height(head)
  for row in head.rows { needed = max(needed, row.nozzles * head.pitch) }
  min(needed, max_extent - margin - top)
}

// The rulers that measure across are in two columns, and the blocks beside them are no shorter.
fn lower_height(head: Head) -> Int {
  max(head.rows.size / 2 * (ruler_depth + margin) - margin, shortest_patch)
}

fn standard_rulers(head: Head, right: Int, top: Int) -> List<Block> {
  compared_count = head.rows.size - 1
  if compared_count == 0 { return [] }
  left = right - ruler_depth - min(compared_count, 2) * (ruler_length + margin)

  var rulers = List<Block>()
  for at in 0..compared_count {
    (x, y) = (left + at % 2 * (ruler_length + margin), top + at / 2 * (ruler_depth + margin))
    rulers.push(Block {
      pattern: :ruler(Ruler { reference: 0, compared: at + 1 }),
      area: Area { x, y, width: ruler_length, height: ruler_depth },
    })
  }

  rulers.push(Block {
    pattern: :ruler(Ruler { reference: 0, compared: compared_count, direction: :down }),
    area: Area { x: right - ruler_depth, y: top, width: ruler_depth, height: lower_height(head) },
  })

  rulers
}
