part of arranging

// What has to hold when a staircase grows.

// Whether the block at `at` touches one that it didn't touch before.
spec fn meets_another(before: [Block], after: [Block], at: Int) -> Bool {
  any other in 0..before.size {
    are_apart(before[at].area, before[other].area)
      and not are_apart(after[at].area, after[other].area)
  }
}

spec fn stay_apart(before: [Block], after: [Block]) -> Bool {
  every at in 0..before.size { not meets_another(before, after, at) }
}

spec fn has_room_to_spare(blocks: [Block], was: Area, grown: Area) -> Bool {
  every block in blocks {
    block.area.right() + grown.width - was.width <= max_extent
      and block.area.bottom() + grown.height - was.height <= max_extent
  }
}
