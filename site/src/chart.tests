import ./area { Area }
import ./block { Pattern }
import ./coverage { Coverage }
import ./head { Row }
import ./helpers { ruler_at, solid_at, staircase_at, tiny_head }
import ./report { list_nozzles }
import ./ruler { Ruler }
import ./small_charts { small_chart }
import ./solid { Solid }

fn sample() -> Chart {
  var chart = Chart(tiny_head(), Paper { width: 100, height: 80 })
  chart.add(staircase_at(0, 0, 16, 7))
  chart.add(solid_at(50, 10, 20, 8))
  chart.add(ruler_at(0, 30, 60, 30))
  chart.set_missing(Nozzle { row: 0, index: 3 }, true)
  chart
}

test "the page shrinks only as far as its blocks" {
  var chart = sample()
  chart.set_paper(Paper { width: 5, height: 70 })
  expect chart.paper == Paper { width: 70, height: 70 }
}

test "a nozzle that the head no longer has isn't missing" {
  var chart = sample(), head = tiny_head()
  head.rows[0].nozzles = 3
  chart.set_head(head)
  expect chart.missing.is_empty() and chart.blocks.size == 3
}

test "removing a row takes its own blocks and missing nozzles, and the rest follow their rows" {
  var head = tiny_head()
  head.rows.push(Row { ink: :yellow, nozzles: 2 })
  var chart = Chart(head, Paper { width: 9, height: 9 })
  patterns: List<Pattern> = [
    :solid(Solid { rows: :only(1) }),
    :solid(Solid { rows: :only(2) }),
    :ruler(Ruler { reference: 0, compared: 1 }),
    :ruler(Ruler { reference: 2, compared: 0 }),
  ]
  for pattern in patterns {
    chart.add(Block { pattern, area: Area { x: 0, y: 0, width: 9, height: 9 } })
  }

  chart.set_missing(Nozzle { row: 1, index: 0 }, true)
  chart.set_missing(Nozzle { row: 2, index: 1 }, true)

  chart.remove_row(1)
  expect chart.blocks.map(block => block.pattern)
    == [:solid(Solid { rows: :only(1) }), :ruler(Ruler { reference: 1, compared: 0 })]
  expect chart.missing.map(nozzle => chart.head.nozzle_name(nozzle)) == ["Y-2"]
}

test "a chart reads back from JSON" {
  expect json.try_decode<Chart>(json.encode(sample())) == sample()
}

test "any chart reads back from JSON" (seed: u32) {
  chart = small_chart(seed)
  expect json.try_decode<Chart>(json.encode(chart)) == chart
}

test "a file may have 40 blocks, and no more" {
  extra = each(37, 38)
  blocks = "{json.encode(solid_at(0, 0, 1, 1))},".repeat(extra)
  file = json.encode(sample()).replace(`"blocks":[`, `"blocks":[` + blocks)
  expect json.try_decode<Chart>(file).map(it => it.blocks.size)
    == if extra == 37 { some(40) } else { none }
}

test "a file that breaks a rule isn't read" {
  (good, bad) = each(
    (`"x":50`, `"x":90`),
    (`"x":50`, `"x":50.5`),
    (`"compared":1`, `"compared":2`),
    (`"index":3`, `"index":4`),
    (`"steps":2`, `"steps":1`),
    (`"thickness":1`, `"thickness":0`),
    (`"thickness":1`, `"thickness":5`),
    (`"thickness":1`, `"thickness":2.5`),
  )
  expect json.try_decode<Chart>(json.encode(sample()).replace(good, bad)) is none
}

// This is written out, so that it goes on standing for the files that people already have.
const sample_file = `{"head":{"name":"Tiny","dpi":254,"pitch":2,"row_gap":10,"rows":[`
  + `{"ink":"black","nozzles":4,"offset":0},{"ink":"cyan","nozzles":3,"offset":1}]},`
  + `"paper":{"width":100,"height":80},"blocks":[`
  + `{"pattern":{"kind":"staircase","rows":"every_row","steps":2},`
  + `"area":{"x":0,"y":0,"width":16,"height":7}},`
  + `{"pattern":{"kind":"solid","rows":{"only":1}},"area":{"x":50,"y":10,"width":20,"height":8}},`
  + `{"pattern":{"kind":"ruler","reference":0,"compared":1,"direction":"across"},`
  + `"area":{"x":0,"y":30,"width":60,"height":30}}],"missing":[{"row":0,"index":3}]}`

test "a file that was exported earlier still opens" {
  var chart = sample()
  chart.replace(1, Block { ..chart.blocks[1], pattern: :solid(Solid { rows: :only(1) }) })
  expect json.try_decode<Chart>(sample_file) == chart
}

test "a file with any digit changed is turned down, or gives a chart that works" (number: u16) {
  for at, byte in sample_file.bytes {
    if not byte.is_digit() { continue }
    damaged = "{sample_file[..at]}{number}{sample_file[at + 1..]}"
    chart = json.try_decode<Chart>(damaged) else continue
    layers = chart.layers()
    expect list_nozzles(chart, Coverage(layers)).sum(entry => entry.firings)
      == layers.sum(layer => layer.marks.sum(mark => mark.length * mark.thickness))
  }
}
