// What the page says about each nozzle.
import ./chart { Chart }
import ./coverage { Coverage, Standing }
import ./head { Head, Nozzle }

pub data Entry { nozzle: Nozzle, firings: Int, standing: Standing, is_missing: Bool }

pub fn list_nozzles(chart: Chart, coverage: Coverage) -> List<Entry> {
  chart.head.nozzles().map(nozzle => Entry {
    nozzle,
    firings: coverage.firings(nozzle),
    standing: coverage.standing(nozzle),
    is_missing: chart.missing.has(nozzle),
  })
}

// Names the untested nozzles, with neighbors run together, as in "K-3 to 9".
pub fn untested_runs(head: Head, entries: [Entry]) -> List<Text> {
  var runs = List<(Nozzle, Int)>()
  for entry in entries {
    if entry.standing == :tested { continue }
    nozzle = entry.nozzle
    if runs.last() is some((first, last)) and first.row == nozzle.row and last + 1 == nozzle.index {
      runs[runs.size - 1].1 = nozzle.index
    } else {
      runs.push((nozzle, nozzle.index))
    }
  }

  runs.map(((first, last)) => {
    if first.index == last {
      head.nozzle_name(first)
    } else {
      "{head.nozzle_name(first)} to {last + 1}"
    }
  })
}
