import ./area { Paper }
import ./block { Block }
import ./helpers { solid_at, staircase_at, tiny_head }
import ./small_charts { small_chart }

fn runs_for(blocks: [Block]) -> List<Text> {
  var chart = Chart(tiny_head(), Paper { width: 50, height: 50 })
  for block in blocks { chart.add(block) }
  untested_runs(chart.head, list_nozzles(chart, Coverage(chart.layers())))
}

test "a run of untested nozzles ends at a tested one, or at the end of its row" {
  expect runs_for([staircase_at(0, 0, 16, 7)]) == []
  expect runs_for([solid_at(0, 0, 16, 3)]) == ["K-1 to 4", "C-1 to 3"]
  expect runs_for([staircase_at(0, 0, 2, 7)]) == ["K-2", "K-4", "C-1 to 3"]
}

test "the runs name each untested nozzle of any chart, and no other" (seed: u32) {
  chart = small_chart(seed)
  entries = list_nozzles(chart, Coverage(chart.layers()))

  var named = List<Text>()
  for run in untested_runs(chart.head, entries) {
    (row, some(numbers)) = run.cut('-') else panic("a run has no row")
    ends = numbers.words().list().filter_map(word => word.to_int())
    for number in ends[0]..=ends[ends.size - 1] { named.push("{row}-{number}") }
  }

  untested = entries.filter(entry => entry.standing != :tested)
  expect named == untested.map(entry => chart.head.nozzle_name(entry.nozzle))
}
