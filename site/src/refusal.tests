import ./chart { Chart }
import ./helpers { ruler_at, solid_at, staircase_at, tiny_head }

fn sample_file() -> Text {
  json.encode(Parts {
    head: tiny_head(),
    paper: Paper { width: 100, height: 80 },
    blocks: [staircase_at(0, 0, 16, 7), solid_at(50, 10, 20, 8), ruler_at(0, 30, 60, 30)],
    missing: [Nozzle { row: 0, index: 3 }],
  })
}

fn reason_with(good: Str, bad: Str) -> Text { why_refused(sample_file().replace(good, bad)) }

test reason_with {
  `"x":50`, `"x":81`                => "has a block off the page"
  `"x":50`, `"x":-1`                => "breaks a limit: blocks[1].area.x must be 0 to 7200"
  `"steps":2`, `"steps":33`         => "breaks a limit: blocks[0].pattern.steps must be 2 to 32"
  `"thickness":1`, `"thickness":5`  => "breaks a limit: blocks[0].pattern.thickness must be 1 to 4"
  `"rows":[`, `"rows":[],"other":[` => "breaks a limit: a head has 1 to 8 rows"
  `"every_row"`, `{"only":2}`       => "names a row that its head lacks"
  `"reference":0`, `"reference":2`  => "names a row that its head lacks"
  `"row":0`, `"row":2`              => "names a nozzle that its head lacks"
  `"index":3`, `"index":4`          => "names a nozzle that its head lacks"
  `"x":50`, `"x":"50"`              => not_a_chart
  `"x":50`, `"x": null`             => not_a_chart
  `"steps":2`, `"steps":null`       => not_a_chart
  `"solid"`, `null`                 => not_a_chart
  `"solid"`, `"circle"`             => not_a_chart
}

test "other files aren't charts" {
  file = each("", "x,y\n1,2", " null", "7", `{}`, `{"head":null}`, `{"head":[]}`, `{"head":{`)
  expect why_refused(file) == not_a_chart
  expect why_refused("\u{feff}{file}") == not_a_chart
}

test "a 41st block breaks a limit" {
  blocks = "{json.encode(solid_at(0, 0, 1, 1))},".repeat(38)
  expect reason_with(`"blocks":[`, `"blocks":[` + blocks)
    == "breaks a limit: a page holds up to 40 blocks"
}

test "a file with any number changed gets a particular reason just when it's refused" (
  number: i16,
) {
  file = sample_file()
  for at in 1..file.size {
    if file[at - 1] != ':' or not file[at].is_digit() { continue }
    end = file.bytes.skip(at, ascii_set("0123456789"))
    damaged = "{file[..at]}{number}{file[end..]}"
    expect (why_refused(damaged) != not_a_chart) == (json.try_decode<Chart>(damaged) is none)
  }
}
