// Moving and resizing a block, in whole dots and within the page.
import ./area { Area, Extent, Paper, Position, max_extent }

// Which edges of one axis follow the pointer.
pub type Edges = neither | first | last | both

// Where a block is held.
pub table Grip | across: Edges | down: Edges {
  body         | :both         | :both
  top_left     | :first        | :first
  top          | :neither      | :first
  top_right    | :last         | :first
  left         | :first        | :neither
  right        | :last         | :neither
  bottom_left  | :first        | :last
  bottom       | :neither      | :last
  bottom_right | :last         | :last
}

// The nearest whole number of dots.
pub fn snap(dots: F64) -> Int { dots.round().to_int_clamped(-max_extent, max_extent) }

// An edge stops at the end of the page, and before it meets the opposite edge.
pub fn Grip.drag(self, area: Area, dx: Int, dy: Int, paper: Paper) -> Area {
  require paper.holds(area)
  claim paper.holds(result)
  claim if self == :body { result.width == area.width and result.height == area.height }
  claim if dx == 0 and dy == 0 { result == area }

  // The edges that are held follow the pointer as far as they can, and the others stay put.
  claim if self == :body {
    result.x == max(0, min(area.x + dx, paper.width - area.width))
      and result.y == max(0, min(area.y + dy, paper.height - area.height))
  } else {
    left = area.x + if self is :top_left | :left | :bottom_left { dx } else { 0 }
    right = area.right() + if self is :top_right | :right | :bottom_right { dx } else { 0 }
    top = area.y + if self is :top_left | :top | :top_right { dy } else { 0 }
    bottom = area.bottom() + if self is :bottom_left | :bottom | :bottom_right { dy } else { 0 }
    result.x == max(0, min(left, area.right() - 1))
      and result.right() == max(area.x + 1, min(right, paper.width))
      and result.y == max(0, min(top, area.bottom() - 1))
      and result.bottom() == max(area.y + 1, min(bottom, paper.height))
  }

  (x, width) = @across.drag(area.x, area.width, dx, paper.width)
  (y, height) = @down.drag(area.y, area.height, dy, paper.height)
  Area { x, y, width, height }
}

fn Edges.drag(
  self,
  start: Position,
  size: Extent,
  distance: Int,
  room: Extent,
) -> (Position, Extent) {
  end = start + size
  match self {
    :neither => (start, size)
    :both => ((start + distance).clamp(0, room - size), size)
    :last => (start, (size + distance).clamp(1, room - start))
    :first => {
      moved = (start + distance).clamp(0, end - 1)
      (moved, end - moved)
    }
  }
}
