const sheet = Paper { width: 100, height: 60 }
const held = Area { x: 10, y: 20, width: 30, height: 15 }

fn dragged(grip: Grip, dx: Int, dy: Int) -> (Int, Int, Int, Int) {
  moved = grip.drag(held, dx, dy, sheet)
  (moved.x, moved.y, moved.width, moved.height)
}

expect [2.4, 2.6, -2.4, -2.6, 1e30].map(snap) == [2, 3, -2, -3, 7200]

test "each grip moves its own edges" {
  expect dragged(:body, 3, -2) == (13, 18, 30, 15)
  expect dragged(:top_left, 3, -2) == (13, 18, 27, 17)
  expect dragged(:top, 3, -2) == (10, 18, 30, 17)
  expect dragged(:top_right, 3, -2) == (10, 18, 33, 17)
  expect dragged(:left, 3, -2) == (13, 20, 27, 15)
  expect dragged(:right, 3, -2) == (10, 20, 33, 15)
  expect dragged(:bottom_left, 3, -2) == (13, 20, 27, 13)
  expect dragged(:bottom, 3, -2) == (10, 20, 30, 13)
  expect dragged(:bottom_right, 3, -2) == (10, 20, 33, 13)
}

test "a block stops at the edge of the page, and can't be turned inside out" {
  expect dragged(:body, 500, -500) == (70, 0, 30, 15)
  expect dragged(:bottom_right, 500, 500) == (10, 20, 90, 40)
  expect dragged(:bottom_right, -500, -500) == (10, 20, 1, 1)
  expect dragged(:top_left, 500, 500) == (39, 34, 1, 1)
}
