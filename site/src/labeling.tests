import random
import ./area { largest_paper }
import ./block { Block }
import ./chart { Chart }
import ./gaps { read_gaps }
import ./head { Ink, Row }
import ./helpers { tiny_head }
import ./presets { kestrel, macaw }

fn labeled(steps: Steps) -> Staircase { Staircase { steps, has_labels: true } }

// What one row's panel says, apart from its name.
fn numbers(labels: [Label], row: Int) -> (Text, Text) {
  own = labels.filter(label => label.row == row)
  (
    own.filter(it => it.legend is :flight(_)).map(it => "{it.text}").join(" "),
    own.filter(it => it.legend is :step(_)).map(it => "{it.text}").join(" "),
  )
}

// The first and last columns and lines with label ink, within a window of the page.
fn ink_within(marks: [Mark], window: Area) -> (Int, Int, Int, Int)? {
  seen = marks.filter(mark => mark.kind == :label and mark.touches(window))
  (left, right) = (try seen.map(it => it.x).min(), try seen.map(it => it.end() - 1).max())
  (left, right, try seen.map(it => it.y).min(), try seen.map(it => it.y).max())
}

test "the Kestrel's K2-20 is beside 17 and under 3" {
  area = Area { x: 28, y: 28, width: 800, height: 229 }
  marks = labeled(8).marks(kestrel, area)
  for (row, index, x, y) in [(0, 0, 60, 56), (1, 19, 268, 134)] {
    expect marks.has(Mark { kind: :dash, nozzle: Nozzle { row, index }, x, y, length: 15 })
  }

  expect ink_within(marks, Area { x: 188, y: 110, width: 32, height: 32 }) == (202, 215, 122, 131)
  expect ink_within(marks, Area { x: 264, y: 28, width: 16, height: 28 }) == (268, 273, 42, 51)
  expect numbers(labeled(8).labels(kestrel, area), 1) == ("1 9 17 25 33 41", "0 1 2 3 4 5 6 7")
}

test "where flights are close together, only some are numbered" {
  labels = labeled(2).labels(macaw, Area { x: 28, y: 28, width: 1280, height: 397 })
  flights = List.filled_by(30, at => "{1 + 6 * at}").join(" ")
  expect flights.starts_with("1 7 13 ") and flights.ends_with(" 175")
  for row in 0..8 { expect numbers(labels, row) == (flights, "0 1") }
}

test "where steps are close together, only some are numbered" {
  area = Area { x: 28, y: 28, width: 800, height: 229 }
  expect labeled(32).dashes(kestrel, area).all(dash => dash.length == 3)
  expect numbers(labeled(32).labels(kestrel, area), 4) == ("1 33", "0 5 10 15 20 25")
}

// The numbers of K1's steps in the Kestrel's standard staircase, and the left edge of each.
fn step_numbers(steps: Steps) -> Text {
  labels = labeled(steps).labels(kestrel, Area { x: 28, y: 28, width: 800, height: 229 })
  own = labels.filter(label => label.row == 0 and label.legend is :step(_))
  own.map(label => "{label.text} at {label.x}").join(", ")
}

test step_numbers {
  11 => "0 at 60, 2 at 82, 4 at 104, 6 at 126, 8 at 148"
  12 => "0 at 60, 2 at 80, 4 at 100, 6 at 120, 8 at 140, 10 at 160"
  16 => "0 at 60, 3 at 84, 6 at 108, 9 at 132, 12 at 156"
  32 => "0 at 60, 5 at 80, 10 at 100, 15 at 120, 20 at 140, 25 at 160"
}

test "step numbers are 16 dots apart up to 11 steps, and 20 from 12 on" {
  // Each step is 4 dots wide.
  (steps, due) = each((11, "0 4 8"), (12, "0 5"))
  area = Area { x: 0, y: 0, width: 5 * (32 + 4 * steps), height: 229 }
  expect numbers(labeled(steps).labels(kestrel, area), 0).1 == due
}

test "a number that would pass the bottom of the block is left out whole" {
  marks = labeled(8).marks(kestrel, Area { x: 28, y: 28, width: 800, height: 199 })
  expect ink_within(marks, Area { x: 28, y: 200, width: 32, height: 40 }) == (42, 55, 216, 225)
  expect ink_within(marks, Area { x: 188, y: 200, width: 32, height: 40 }) is none
}

test "a step's number stays in its panel, and a step with no dash has none" {
  // The steps are 2 dots wide, so step 8 has room for a digit only if there are 11.
  (steps, due) = each((10, "0"), (11, "0 8"))
  area = Area { x: 0, y: 0, width: labeled(steps).least_width(kestrel), height: 229 }
  expect numbers(labeled(steps).labels(kestrel, area), 0).1 == due

  labels = labeled(8).labels(tiny_head(), Area { x: 0, y: 0, width: 320, height: 45 })
  expect [0, 1].map(row => numbers(labels, row).1) == ["0 1 2 3", "0 1 2"]
}

test "the first black row prints the labels, or else the first row" {
  (inks, row): (List<Ink>, Int) = each(([:cyan, :black, :black], 1), ([:yellow, :gray], 0))
  head = Head { ..tiny_head(), rows: inks.map(ink => Row { ink, nozzles: 3, offset: 5 }) }
  marks = labeled(2).marks(head, Area { x: 3, y: 7, width: 200, height: 60 })
  expect marks.any(mark => mark.kind == :label)
  for mark in marks.filter(it => it.kind == :label) {
    expect mark.nozzle == Nozzle { row, index: (mark.y - 7) / 2 % 3 }
  }
}

data Sample { head: Head, stairs: Staircase, area: Area }

// Each way, about half of these are too small.
fn sample(seed: u32) -> Sample {
  var dice = random.new(seed)
  var rows = List<Row>()
  for _ in 0..=dice.below(4) {
    nozzles = 1 + dice.below(if dice.below(4) == 0 { 120 } else { 20 })
    rows.push(Row { ink: Ink.all[dice.below(Ink.all.size)], nozzles, offset: dice.below(12) })
  }

  head = Head { ..tiny_head(), pitch: 1 + dice.below(4), rows }
  choice: RowChoice = if dice.below(3) == 0 { :only(dice.below(rows.size)) } else { :every_row }
  stairs = Staircase {
    ..labeled(2 + dice.below(if dice.below(2) == 0 { 31 } else { 6 })),
    rows: choice,
    thickness: 1 + dice.below(4),
  }

  width = 1 + dice.below(stairs.least_width(head) * (1 + dice.below(6)))
  height = 1 + dice.below(2 * stairs.least_height(head))
  Sample { head, stairs, area: Area { x: dice.below(9), y: dice.below(9), width, height } }
}

// A dot of the page, and the row and index of the nozzle that prints it.
type Drop = (Int, Int, Int, Int)

// The dashes' dots and the labels' dots, as README.md tells it.
fn model_drops(it: Sample) -> (List<Drop>, List<Drop>) {
  (head, steps, area) = (it.head, it.stairs.steps, it.area)
  rows: List<Int> = if it.stairs.rows is :only(row) {
    [row]
  } else {
    List.filled_by(head.rows.size, at => at)
  }

  step = max((area.width - 32 * rows.size) / (rows.size * steps), 2)
  var every_step = 1, every_flight = 1, printer = 0
  while every_step * step < if steps >= 12 { 20 } else { 16 } { every_step += 1 }
  while every_flight * steps * head.pitch < 12 { every_flight += 1 }
  for row in reverse 0..head.rows.size {
    if head.rows[row].ink == :black { printer = row }
  }

  var thickness: Int = it.stairs.thickness
  if rows.any(row => head.rows[row].nozzles > steps) {
    while thickness >= steps * head.pitch { thickness -= 1 }
  }

  var dashes = List<Drop>(), labels = List<Drop>()
  for panel, row in rows {
    (left, right) = (panel * (32 + steps * step), (panel + 1) * (32 + steps * step))
    var texts: List<(Text, Int, Int)> = [(head.row_name(row), left, 0)]
    var steps_used = Set<Int>(), flights_used = Set<Int>()
    for index in 0..head.rows[row].nozzles {
      (x, y) = (left + 32 + index % steps * step, 28 + head.rows[row].offset + index * head.pitch)
      if x + step - 1 > area.width or y + thickness > area.height { continue }
      for line in y..y + thickness {
        for dot in x..x + step - 1 { dashes.push((area.x + dot, area.y + line, row, index)) }
      }

      steps_used.add(index % steps)
      flights_used.add(index / steps)
    }

    for number in steps_used {
      if number % every_step == 0 { texts.push(("{number}", left + 32 + number * step, 14)) }
    }

    for above in flights_used {
      text = "{above * steps + 1}"
      y = 28 + head.rows[row].offset + above * steps * head.pitch
      if above % every_flight == 0 { texts.push((text, left + 28 - (8 * text.size - 2), y)) }
    }

    for (text, x, y) in texts {
      var dots = List<Drop>()
      for stroke in caption(text, area.x + x, area.y + y, :joined) {
        for line in stroke.y..stroke.y + stroke.height {
          index = (line - area.y) / head.pitch % head.rows[printer].nozzles
          for dot in stroke.x..stroke.x + stroke.width { dots.push((dot, line, printer, index)) }
        }
      }

      if dots.all(dot => dot.0 - area.x < min(right, area.width) and dot.1 < area.bottom()) {
        labels.append(dots)
      }
    }
  }

  (dashes.sorted(), labels.sorted())
}

fn drops_of(marks: [Mark]) -> List<Drop> {
  var drops = List<Drop>()
  for mark in marks {
    for y in mark.y..mark.bottom() {
      for x in mark.x..mark.end() { drops.push((x, y, mark.nozzle.row, mark.nozzle.index)) }
    }
  }

  drops.sorted()
}

test "any labeled staircase prints the dots that a plain model does" (seed: u32) {
  it = sample(seed)
  marks = it.stairs.marks(it.head, it.area)
  (dashes, labels) = model_drops(it)
  expect drops_of(marks.filter(mark => mark.kind == :dash)) == dashes
  expect drops_of(marks.filter(mark => mark.kind == :label)) == labels
}

test "typing a panel's name, a flight's number and a step's marks just the dash there" (seed: u32) {
  it = sample(seed)
  labels = it.stairs.labels(it.head, it.area)
  names = labels.filter(label => label.legend == :name)
  var chart = Chart(it.head, largest_paper)
  chart.add(Block { pattern: :staircase(it.stairs), area: it.area })
  for dash in it.stairs.dashes(it.head, it.area) {
    // These are the name to its left, the number over it, and the number of the flight that it's
    // on.
    name = names.filter(label => label.x < dash.x).max_by(label => label.x) else panic("no name")
    numbers = labels.filter(label => name.x <= label.x <= dash.x and label.y > name.y)
    step = numbers.first_where(label => label.x == dash.x) else continue
    flight = numbers.first_where(
      label => label.x < name.x + 32 and 0 <= dash.y - label.y < it.stairs.steps * it.head.pitch
    ) else continue

    expect read_gaps(chart, "{name.text} {flight.text}+{step.text}") == [dash.nozzle]
  }
}
