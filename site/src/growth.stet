part of fitting

// What has to hold when a staircase grows.

// Two blocks collide if they touch and didn't before, or overlap and didn't before.
spec fn collide(a_was: Area, b_was: Area, a: Area, b: Area) -> Bool {
  (are_apart(a_was, b_was) and not are_apart(a, b))
    or (not share_a_dot(a_was, b_was) and share_a_dot(a, b))
}

spec fn hits_another(before: [Block], after: [Block], at: Int) -> Bool {
  any other in 0..before.size {
    collide(before[at].area, before[other].area, after[at].area, after[other].area)
  }
}

spec fn stay_apart(before: [Block], after: [Block]) -> Bool {
  every at in 0..before.size { not hits_another(before, after, at) }
}

spec fn stay_apart_except(before: [Block], after: [Block], excepted: [Int]) -> Bool {
  every at, a in before {
    every other, b in before {
      if not excepted.has(at) and not excepted.has(other) {
        not collide(a.area, b.area, after[at].area, after[other].area)
      }
    }
  }
}

// A staircase's corner moves only as far as the largest page demands. Other kinds aren't fitted.
spec fn is_fitted(area: Area, was: Block, head: Head, least_height: Int) -> Bool {
  :staircase(stairs) = was.pattern else return area == was.area
  area.width == max(was.area.width, stairs.least_width(head))
    and area.height == max(least_height, stairs.least_height(head))
    and area.x == min(was.area.x, max_extent - area.width)
    and area.y == min(was.area.y, max_extent - area.height)
}

spec fn is_blocked(blocks: [Block], at: Int, grown: Area) -> Bool {
  any block in blocks { collide(block.area, blocks[at].area, block.area, grown) }
}

// How far right and down an area moves, when it's pushed aside for `stairs` to become `grown`.
spec fn push_on(area: Area, stairs: Area, grown: Area) -> (Int, Int) {
  (
    if area.x >= stairs.right() { max(grown.width - stairs.width, 0) } else { 0 },
    if area.y >= stairs.bottom() { max(grown.height - stairs.height, 0) } else { 0 },
  )
}

spec fn is_pushed(area: Area, was: Area, stairs: Area, grown: Area) -> Bool {
  (area.x - was.x, area.y - was.y) == push_on(was, stairs, grown)
    and (area.width, area.height) == (was.width, was.height)
}

spec fn can_push_aside(blocks: [Block], at: Int, grown: Area) -> Bool {
  stairs = blocks[at].area
  max(stairs.x + grown.width, stairs.y + grown.height) <= max_extent and every block in blocks {
    (across, down) = push_on(block.area, stairs, grown)
    max(block.area.right() + across, block.area.bottom() + down) <= max_extent
  }
}

// Each way, a page that's too small ends a margin past its furthest block, or at its limit.
spec fn page_follows(paper: Paper, was: Paper, blocks: [Block]) -> Bool {
  is_extended(paper.width, was.width, blocks.map(block => block.area.right()))
    and is_extended(paper.height, was.height, blocks.map(block => block.area.bottom()))
}

spec fn is_extended(extent: Int, was: Int, edges: [Int]) -> Bool {
  if every edge in edges { edge <= was } { return extent == was }
  (every edge in edges { extent >= min(edge + 28, max_extent) })
    and any edge in edges { extent == min(edge + 28, max_extent) }
}

spec fn must_grow(block: Block, old_head: Head, head: Head) -> Bool {
  block.is_full_staircase(old_head) and not block.is_full_staircase(head)
}

// A staircase that was full still is, and any other block keeps its size.
spec fn follows(block: Block, head: Head, was: Block, old_head: Head) -> Bool {
  if must_grow(was, old_head, head) {
    block.pattern == was.pattern
      and block.is_full_staircase(head)
      and has_grown(block.area, was.area)
  } else {
    is_at_most_pushed(block, was)
  }
}

spec fn is_at_most_pushed(block: Block, was: Block) -> Bool {
  block.pattern == was.pattern
    and (block.area.width, block.area.height) == (was.area.width, was.area.height)
    and block.area.x >= was.area.x
    and block.area.y >= was.area.y
}

// It's no smaller either way, and has moved up or left only as far as the largest page demands.
spec fn has_grown(area: Area, was: Area) -> Bool {
  area.width >= was.width
    and area.height >= was.height
    and area.x >= min(was.x, max_extent - area.width)
    and area.y >= min(was.y, max_extent - area.height)
}
