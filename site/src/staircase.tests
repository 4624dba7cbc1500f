import ./helpers { sketch, tiny_head }

test "each row has a panel, where its nozzles step down and to the right" {
  area = Area { x: 5, y: 9, width: 19, height: 7 }
  expect sketch(Staircase { steps: 3 }.marks(tiny_head(), area), area) == """
    11.................
    .........11........
    ...22..............
    ............22.....
    ......33...........
    ...............33..
    44.................
    """
}

test "a staircase for one row has the whole width" {
  area = Area { x: 0, y: 0, width: 8, height: 7 }
  marks = Staircase { rows: :only(1), steps: 2 }.marks(tiny_head(), area)
  expect marks.map(mark => (mark.nozzle.row, mark.x, mark.y, mark.length))
    == [(1, 0, 1, 3), (1, 4, 3, 3), (1, 0, 5, 3)]
}

test "a block that's too small drops the dashes that don't fit" {
  area = Area { x: 0, y: 0, width: 8, height: 4 }
  expect sketch(Staircase { steps: 3 }.marks(tiny_head(), area), area) == """
    1.......
    ......1.
    ..2.....
    ........
    """
}

test "a staircase is full from the smallest size that holds the head" {
  (stairs, head) = (Staircase { steps: 3 }, tiny_head())
  smallest = Area { x: 0, y: 0, width: 12, height: 7 }
  expect stairs.is_full(head, smallest)
  expect not stairs.is_full(head, Area { ..smallest, width: 11 })
  expect not stairs.is_full(head, Area { ..smallest, height: 6 })
  expect not Staircase { rows: :only(0), steps: 3 }.is_full(head, smallest)
}

test "a staircase of one row that's too small keeps each dash that fits" {
  (stairs, area) =
    (Staircase { rows: :only(1), steps: 3 }, Area { x: 0, y: 0, width: 3, height: 6 })
  expect stairs.marks(tiny_head(), area).map(mark => (mark.nozzle.row, mark.x, mark.y, mark.length))
    == [(1, 0, 1, 1), (1, 2, 3, 1)]
}

test "labels take a gutter from each panel, and put the dashes 28 dots lower" {
  (stairs, area) =
    (Staircase { steps: 2, has_labels: true }, Area { x: 5, y: 9, width: 83, height: 31 })
  expect stairs.dashes(tiny_head(), area).map(mark => (mark.x, mark.y, mark.length))
    == [(37, 37, 3), (41, 39, 3), (77, 38, 3)]
}

test "a labeled staircase is full once it has its gutters, and 10 dots beneath the head" {
  (stairs, head) = (Staircase { steps: 3, has_labels: true }, tiny_head())
  smallest = Area { x: 0, y: 0, width: 76, height: 45 }
  expect stairs.is_full(head, smallest)
  expect not stairs.is_full(head, Area { ..smallest, width: 75 })
  expect not stairs.is_full(head, Area { ..smallest, height: 44 })
}

test "dashes thicken downward, and one that would pass the bottom is left out whole" {
  area = Area { x: 5, y: 9, width: 19, height: 8 }
  expect sketch(Staircase { steps: 3, thickness: 3 }.marks(tiny_head(), area), area) == """
    11.................
    11.......11........
    11.22....11........
    ...22....11.22.....
    ...22.33....22.....
    ......33....22.33..
    ......33.......33..
    ...............33..
    """
}

test "thick dashes need a taller block to be full, unless it has labels" {
  (has_labels, height) = each((false, 7 + 3), (true, 45))
  stairs = Staircase { steps: 3, has_labels, thickness: 4 }
  expect stairs.is_full(tiny_head(), Area { x: 0, y: 0, width: 76, height })
  expect not stairs.is_full(tiny_head(), Area { x: 0, y: 0, width: 76, height: height - 1 })
}

test "dashes that would touch all print thinner, with one bare line between them" {
  (stairs, area) = (Staircase { steps: 2, thickness: 4 }, Area { x: 0, y: 0, width: 8, height: 9 })
  expect stairs.is_full(tiny_head(), area)
  expect sketch(stairs.marks(tiny_head(), area), area) == """
    1.......
    1...1...
    1.2.1...
    ..2.1.2.
    3.2...2.
    3...3.2.
    3.4.3...
    ..4.3...
    ..4.....
    """
}

test "dashes are thinned only if two of them share a step" {
  head = Head { ..tiny_head(), pitch: 1 }
  (rows, steps, due): (RowChoice, Int, Int) = each(
    (:every_row, 2, 1),
    (:every_row, 3, 2),
    (:every_row, 4, 4),
    (:only(0), 3, 2),
    (:only(1), 3, 4),
  )
  expect Staircase { rows, steps, thickness: 4 }.dash_thickness(head) == due
}
