import ./head { Ink, Row }
import ./helpers { tiny_head }
import ./presets

const kestrel = presets.all[0].head

fn labeled(steps: Steps) -> Staircase { Staircase { steps, has_labels: true } }

// What one row's panel says, apart from its name.
fn numbers(labels: [Label], row: Int) -> (Text, Text) {
  own = labels.filter(label => label.row == row)
  (
    own.filter(it => it.legend is :flight(_)).map(it => "{it.text}").join(" "),
    own.filter(it => it.legend is :step(_)).map(it => "{it.text}").join(" "),
  )
}

// The first and last columns and lines with label ink, within a window of the page.
fn ink_within(marks: [Mark], window: Area) -> (Int, Int, Int, Int)? {
  seen = marks.filter(mark => mark.is_label and mark.touches(window))
  (left, right) = (try seen.map(it => it.x).min(), try seen.map(it => it.end() - 1).max())
  (left, right, try seen.map(it => it.y).min(), try seen.map(it => it.y).max())
}

test "the Kestrel's K2-20 is beside 17 and under 3" {
  area = Area { x: 28, y: 28, width: 800, height: 229 }
  marks = labeled(8).marks(kestrel, area)
  expect marks.has(Mark { nozzle: Nozzle { row: 0, index: 0 }, x: 60, y: 56, length: 15 })
  expect marks.has(Mark { nozzle: Nozzle { row: 1, index: 19 }, x: 268, y: 134, length: 15 })
  expect ink_within(marks, Area { x: 188, y: 110, width: 32, height: 32 }) == (202, 215, 122, 131)
  expect ink_within(marks, Area { x: 264, y: 28, width: 16, height: 28 }) == (268, 273, 42, 51)
  expect numbers(labeled(8).labels(kestrel, area), 1) == ("1 9 17 25 33 41", "0 1 2 3 4 5 6 7")
}

test "where flights are close together, only some are numbered" {
  labels = labeled(2).labels(presets.all[3].head, Area { x: 28, y: 28, width: 1280, height: 397 })
  flights = List.filled_by(30, at => "{1 + 6 * at}").join(" ")
  expect flights.starts_with("1 7 13 ") and flights.ends_with(" 175")
  for row in 0..8 { expect numbers(labels, row) == (flights, "0 1") }
}

test "where steps are close together, only some are numbered" {
  area = Area { x: 28, y: 28, width: 800, height: 229 }
  expect labeled(32).dashes(kestrel, area).all(dash => dash.length == 3)
  expect numbers(labeled(32).labels(kestrel, area), 4) == ("1 33", "0 4 8 12 16 20 24 28")
}

test "a number that would pass the bottom of the block is left out whole" {
  marks = labeled(8).marks(kestrel, Area { x: 28, y: 28, width: 800, height: 199 })
  expect ink_within(marks, Area { x: 28, y: 200, width: 32, height: 40 }) == (42, 55, 216, 225)
  expect ink_within(marks, Area { x: 188, y: 200, width: 32, height: 40 }) is none
}

test "a step's number stays in its panel, and a step with no dash has none" {
  // The steps are 2 dots wide, so step 8 has room for a digit only if there are 11.
  (steps, due) = each((10, "0"), (11, "0 8"))
  area = Area { x: 0, y: 0, width: labeled(steps).least_width(kestrel), height: 229 }
  expect numbers(labeled(steps).labels(kestrel, area), 0).1 == due

  labels = labeled(8).labels(tiny_head(), Area { x: 0, y: 0, width: 320, height: 45 })
  expect [0, 1].map(row => numbers(labels, row).1) == ["0 1 2 3", "0 1 2"]
}

test "the first black row prints the labels, or else the first row" {
  (inks, row): (List<Ink>, Int) = each(([:cyan, :black, :black], 1), ([:yellow, :gray], 0))
  head = Head { ..tiny_head(), rows: inks.map(ink => Row { ink, nozzles: 3, offset: 5 }) }
  marks = labeled(2).marks(head, Area { x: 3, y: 7, width: 200, height: 60 })
  expect marks.any(mark => mark.is_label)
  for mark in marks.filter(it => it.is_label) {
    expect mark.nozzle == Nozzle { row, index: (mark.y - 7) / 2 % 3 }
  }
}
