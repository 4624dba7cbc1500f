import ./helpers { sketch, tiny_head }

type Small = Int where 1 <= it <= 40

test "each nozzle fills the lines down to the next, and a row starts again when it runs out" {
  area = Area { x: 3, y: 2, width: 5, height: 9 }
  marks = Solid {}.marks(tiny_head(), area)
  expect sketch(marks, area) == """
    11111
    11111
    22222
    22222
    33333
    33333
    44111
    44111
    11222
    """
  expect marks.all(mark => mark.nozzle.row == if mark.x == 3 { 0 } else { 1 })
}

test "a patch of one row uses no other" {
  marks = Solid { rows: :only(1) }.marks(tiny_head(), Area { x: 0, y: 0, width: 5, height: 2 })
  expect marks.map(mark => (mark.nozzle.row, mark.length)) == [(1, 5), (1, 5)]
}

test "every dot of a patch is printed exactly once" (head: Head, width: Small, height: Small) {
  area = Area { x: 7, y: 4, width, height }
  drawn = sketch(Solid {}.marks(head, area), area)
  expect not drawn.has('.') and not drawn.has('!')
}

test "a patch that's narrower than its rows is still filled" {
  marks = Solid {}.marks(tiny_head(), Area { x: 4, y: 0, width: 1, height: 2 })
  expect marks.map(mark => (mark.nozzle.row, mark.x, mark.y)) == [(1, 4, 0), (1, 4, 1)]
}
