// A rectangle of the page. Its edges are Ints, so nothing can sit between two dots.
import json { Json }

// This is enough for A4 at 600 dpi, and for the swath of the tallest head.
pub const max_extent = 7200

pub type Position = Int where 0 <= it <= max_extent
pub type Extent = Int where 1 <= it <= max_extent

pub data Area is Json { x: Position, y: Position, width: Extent, height: Extent }

// These two are just past the area's last dot.
pub fn Area.right(self) -> Int { @x + @width }
pub fn Area.bottom(self) -> Int { @y + @height }

// Whether there's bare paper between two areas. Meeting at a corner isn't enough.
pub spec fn are_apart(a: Area, b: Area) -> Bool {
  a.x + a.width < b.x or b.x + b.width < a.x or a.y + a.height < b.y or b.y + b.height < a.y
}

pub fn Area.touches(self, other: Area) -> Bool {
  claim result == not are_apart(self, other)

  @x <= other.right() and other.x <= @right() and @y <= other.bottom() and other.y <= @bottom()
}

// Whether two areas have a dot in common.
pub spec fn share_a_dot(a: Area, b: Area) -> Bool {
  max(a.x, b.x) < min(a.x + a.width, b.x + b.width)
    and max(a.y, b.y) < min(a.y + a.height, b.y + b.height)
}

pub fn Area.overlaps(self, other: Area) -> Bool {
  claim result == share_a_dot(self, other)

  @x < other.right() and other.x < @right() and @y < other.bottom() and other.y < @bottom()
}

pub data Paper is Json { width: Extent, height: Extent }

pub const largest_paper = Paper { width: max_extent, height: max_extent }

pub fn Paper.holds(self, area: Area) -> Bool { area.right() <= @width and area.bottom() <= @height }
