import ./helpers { layers_of, solid_at, staircase_at, thick_at, tiny_head }
import ./chart { Chart }
import ./coverage { Coverage }
import ./report { list_nozzles }
import ./small_charts { small_chart }
import ./presets
import ./standard_layout { standard_chart }

test "each dot has its place, its nozzle, and the head's place" {
  layers = layers_of([staircase_at(5, 20, 12, 2), solid_at(40, 0, 2, 2)])
  var csv = ""
  piece_lines = each(1, 3, 100)
  write_dots_csv(tiny_head(), layers, piece => csv.add(piece), piece_lines: piece_lines)
  expect csv.lines() == [
    "x,y,ink,row,nozzle,head_x,head_y",
    "5,20,black,K,1,5,20",
    "6,20,black,K,1,6,20",
    "11,21,cyan,C,1,1,20",
    "12,21,cyan,C,1,2,20",
    "40,0,black,K,1,40,0",
    "40,1,black,K,1,40,1",
    "41,0,cyan,C,1,31,-1",
    "41,1,cyan,C,1,31,0",
  ]
}

test "each run has its first dot and its length" {
  expect runs_csv(tiny_head(), layers_of([staircase_at(5, 20, 12, 3)])).lines() == [
    "x,y,ink,row,nozzle,head_x,head_y,length",
    "5,20,black,K,1,5,20,2",
    "8,22,black,K,2,8,20,2",
    "11,21,cyan,C,1,1,20,2",
  ]
}

test "each line of a thick dash is its nozzle's, with the head one dot lower" {
  layers = layers_of([thick_at(5, 20, 12, 2, thickness: 2)])
  var csv = ""
  write_dots_csv(tiny_head(), layers, piece => csv.add(piece))
  expect csv.lines()[1..]
    == ["5,20,black,K,1,5,20", "6,20,black,K,1,6,20", "5,21,black,K,1,5,21", "6,21,black,K,1,6,21"]
  expect runs_csv(tiny_head(), layers).lines()[1..]
    == ["5,20,black,K,1,5,20,2", "5,21,black,K,1,5,21,2"]
}

// The rest read the files back as their user would, from the text alone.

// `source` is the ink, the row and the nozzle's number, as they're written.
data Drop { x: Int, y: Int, source: Text, head_x: Int, head_y: Int }

fn records(csv: Str, columns: Str) -> List<List<Text>> {
  lines = csv.lines().map(line => line.split(',').list().map(field => Text(field)))
  expect csv.starts_with("{columns}\n") and csv.ends_with("\n")
  expect lines.all(fields => fields.size == lines[0].size)
  lines[1..]
}

fn number(field: Str) -> Int { field.to_int() else panic("a field isn't a number") }

fn read_drop(fields: [Text], steps_right: Int = 0) -> Drop {
  Drop {
    x: number(fields[0]) + steps_right,
    y: number(fields[1]),
    source: fields[2..5].join(","),
    head_x: number(fields[5]) + steps_right,
    head_y: number(fields[6]),
  }
}

fn source_of(head: Head, nozzle: Nozzle) -> Text {
  "{head.rows[nozzle.row].ink.name},{head.nozzle_name(nozzle).replace("-", ",")}"
}

fn check_exports(chart: Chart, piece_lines: Int) {
  (head, layers) = (chart.head, chart.layers())
  named = Map.of(head.nozzles(), nozzle => (source_of(head, nozzle), nozzle))
  expect named.size == head.rows.sum(row => row.nozzles)

  var csv = ""
  write_dots_csv(head, layers, piece => csv.add(piece), piece_lines: piece_lines)
  drops = records(csv, "x,y,ink,row,nozzle,head_x,head_y").map(fields => read_drop(fields))

  // The runs are the lines of the chart's marks, and the dots are the runs' dots.
  runs = records(runs_csv(head, layers), "x,y,ink,row,nozzle,head_x,head_y,length")
  expect drops
    == runs.flat_map(run => List.filled_by(number(run[7]), at => read_drop(run, steps_right: at)))
  expect runs.map(
    run => (
      named.get(read_drop(run).source).map(it => copy it),
      number(run[0]),
      number(run[1]),
      number(run[7]),
    )
  )
    == layers
      .flat_map(layer => layer.marks)
      .flat_map(
        mark => List.filled_by(
          mark.thickness,
          down => (some(mark.nozzle), mark.x, mark.y + down, mark.length),
        )
      )

  // The head's position puts the named nozzle over its dot.
  var firings = Map<Text, Int>()
  for drop in drops {
    nozzle = named.get(drop.source) else panic("the head has no such nozzle")
    expect drop.head_x + nozzle.row * head.row_gap == drop.x
    expect drop.head_y + head.rows[nozzle.row].offset + nozzle.index * head.pitch == drop.y
    firings.get_or_insert(drop.source, 0) += 1
  }

  coverage = Coverage(layers)
  report = records(
    nozzles_csv(head, list_nozzles(chart, coverage)),
    "ink,row,nozzle,firings,tested,missing",
  )
  expect report.map(fields => fields[..3].join(",")) == named.keys()
  for at, nozzle in head.nozzles() {
    expect number(report[at][3]) == (firings.get(source_of(head, nozzle)) else 0)
    expect report[at][4] == "{coverage.standing(nozzle) == :tested}"
    expect report[at][5] == "{chart.missing.has(nozzle)}"
  }
}

test "any chart's dots, runs and nozzle report agree" (seed: u32, piece_lines: u8) {
  check_exports(small_chart(seed), piece_lines)
}

test "each sample's dots, runs and nozzle report agree" {
  check_exports(standard_chart(each(presets.all).head), 5000)
}
