// What the page says about each nozzle.
import ./chart { Chart }
import ./coverage { Coverage, Standing, a_clear_staircase_tests_its_nozzles }
import ./head { Head, Nozzle }
import ./mark { has_every_dash }

pub data Entry { nozzle: Nozzle, firings: Int, standing: Standing, is_missing: Bool }

pub fn list_nozzles(chart: Chart, coverage: Coverage) -> List<Entry> {
  claim result.map(entry => entry.nozzle) == chart.head.nozzles()
  claim every entry in result {
    entry.firings == coverage.firings(entry.nozzle)
      and entry.standing == coverage.standing(entry.nozzle)
      and entry.is_missing == chart.missing.has(entry.nozzle)
  }

  chart.head.nozzles().map(nozzle => Entry {
    nozzle,
    firings: coverage.firings(nozzle),
    standing: coverage.standing(nozzle),
    is_missing: chart.missing.has(nozzle),
  })
}

// On a chart with a full staircase that no other block touches, every nozzle is reported as tested.
pub proof fn a_clear_staircase_tests_every_nozzle(chart: Chart, at: Int) {
  require chart.has_clear_staircase_at(at)
  require chart.layers() returns _
  claim every entry in list_nozzles(chart, Coverage(chart.layers())) { entry.standing == :tested }

  layers = chart.layers()
  prove has_every_dash(layers[at].marks, chart.head)
  a_clear_staircase_tests_its_nozzles(layers, at)
  prove every nozzle in chart.head.nozzles() {
    any mark in layers[at].marks { mark.nozzle == nozzle and mark.kind == :dash }
  }
}

pub fn untested_runs(head: Head, entries: [Entry]) -> List<Text> {
  head.run_names(entries.filter(entry => entry.standing != :tested).map(entry => entry.nozzle))
}
