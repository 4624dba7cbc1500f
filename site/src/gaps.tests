import ./presets
import ./small_charts { small_chart }
import ./standard_layout { standard_chart }

const kestrel = standard_chart(presets.kestrel)

fn read_out(text: Str) -> Text {
  nozzles = read_gaps(kestrel, text) catch bad { return "{bad.fault.name}: {bad.entry}" }
  nozzles.map(nozzle => kestrel.head.nozzle_name(nozzle)).join(" ")
}

test read_out {
  "k2 17+3, C-5 to 7, K2-20"     => "K2-20 C-5 C-6 C-7"
  "  y  -  47  TO  48 ,m 41 + 7" => "Y-47 Y-48 M-48"
  "K1-1+0, K1 1, C-5 to 5"       => "K1-1 C-5"
  "C-5,, C-2,"                   => "C-5 C-2"
  " "                            => ""
  "C-5, K2 41+8, K-3"            => "no_sum: K2 41+8"
  "K2 20+0"                      => "no_sum: K2 20+0"
  "K2 0+5"                       => "no_sum: K2 0+5"
  "C-5, K2 49+0, K-3"            => "no_nozzle: K2 49+0"
  "K 17+3"                       => "no_row: K 17+3"
  "C-0"                          => "no_nozzle: C-0"
  "C-47 to 49"                   => "no_nozzle: C-47 to 49"
  "C-1 to 9223372036854775807"   => "no_nozzle: C-1 to 9223372036854775807"
  "k-3"                          => "no_row: k-3"
  "C1-3"                         => "no_row: C1-3"
  "C-7 to 5"                     => "falling: C-7 to 5"
}

test "an entry that could be taken for another nozzle isn't read" {
  for entry in [
    "K220", "C5", "K2", "K2-", "17+3", "K 2-20", "K2 1 7", "K2 17 3", "C-5-7", "C--5", "C-+5",
    "C 9+-1", "C 1+2+3", "C 17+", "C-5.0", "C-5 to", "C-1+3 to 5", "C-1 to 2 to 3", "C-5; C-6",
    "C-５", "C 9223372036854775807+1",
  ] {
    expect read_out(entry) == "unreadable: {entry}"
  }
}

test "each nozzle of any head can be typed by its name" (head: Head) {
  nozzles = head.nozzles()
  expect read_gaps(standard_chart(head), nozzles.map(it => head.nozzle_name(it)).join(","))
    == nozzles
}

test "a sum is accepted just when one staircase of its row has both numbers" (seed: u32) {
  chart = small_chart(seed)
  for row in 0..chart.head.rows.size {
    var due = Set<(Int, Int)>()
    for block in chart.blocks {
      :staircase(stairs) = block.pattern else continue
      if stairs.rows != :every_row and stairs.rows != :only(row) { continue }
      for index in 0..chart.head.rows[row].nozzles {
        due.add((index / stairs.steps * stairs.steps + 1, index % stairs.steps))
      }
    }

    for flight in 0..14 {
      for step in 0..7 {
        typed = "{chart.head.row_name(row)} {flight}+{step}"
        if due.has((flight, step)) {
          expect read_gaps(chart, typed) == [Nozzle { row, index: flight + step - 1 }]
        } else {
          expect read_gaps(chart, typed) fails BadEntry { .. }
        }
      }
    }
  }
}

test "any text names the head's nozzles, or has an entry that's turned down" (text: Text) {
  typed = "{each("", "C-", "C 1+", "C-1 to ")}{text}"
  nozzles = read_gaps(kestrel, typed) catch bad {
    expect typed.contains(bad.entry) and not bad.entry.is_empty()
    return
  }

  expect nozzles.all(nozzle => kestrel.head.has(nozzle))
}
