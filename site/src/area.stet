// A rectangle of the page. Its edges are Ints, so nothing can sit between two dots.
import json { Json }

// This is enough for A4 at 600 dpi, and for the swath of the tallest head.
pub const max_extent = 7200

pub type Position = Int where 0 <= it <= max_extent
pub type Extent = Int where 1 <= it <= max_extent

pub data Area is Json { x: Position, y: Position, width: Extent, height: Extent }

// These two are just past the area's last dot.
pub fn Area.right(self) -> Int { @x + @width }
pub fn Area.bottom(self) -> Int { @y + @height }

pub data Paper is Json { width: Extent, height: Extent }

pub fn Paper.holds(self, area: Area) -> Bool { area.right() <= @width and area.bottom() <= @height }
