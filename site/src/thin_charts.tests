// Charts whose dashes are one dot thick have to stay as they were before there was a Thickness.
import codec
import sha256
import ./arranging { standard_chart }
import ./chart { Chart }
import ./coverage { Coverage }
import ./formats { nozzles_csv, runs_csv, write_dots_csv }
import ./presets
import ./report { list_nozzles }
import ./small_charts { small_chart }
import ./wording { advice }

// The SHA-256 of the charts' dots, runs, counts and warnings.
fn digest(charts: [Chart]) -> Text {
  var all = ""
  for chart in charts {
    (head, layers) = (chart.head, chart.layers())
    write_dots_csv(head, layers, piece => all.add(piece))
    all.add(runs_csv(head, layers))
    all.add(nozzles_csv(head, list_nozzles(chart, Coverage(layers))))
    for at in 0..layers.size {
      said = advice(head, layers, at)
      all.add("{said.is_warning} {said.text}\n")
    }
  }

  codec.hex(sha256.sha256(all))
}

// Both digests were taken from the last build that had no Thickness.

test "but for the height of their patches, the samples have what they had" {
  var charts = presets.all.map(preset => standard_chart(preset.head))
  for at, height in [148, 148, 148, 324] {
    charts[at].drag(1, :bottom, 0, height - charts[at].blocks[1].area.height)
  }

  expect digest(charts) == "66758cfef887b0c7c72087b4536f3c211103ce336ddd462b93f1e261f9dcad62"
}

test "300 small charts have the dots, counts and warnings that they had" {
  expect digest(List.filled_by(300, seed => small_chart(u32(seed), thickest: 1)))
    == "d4ed588c8d361fc59c506351b479a492593ff45013f67ee2f4d323a3f42e2cf9"
}
