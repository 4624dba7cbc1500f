// Charts that earlier builds made have to keep their dots. Each digest here was taken from such a
// build, so none may change.
import codec
import sha256
import test_tabs { BrowserTab }
import ./advice { verdict }
import ./chart { Chart }
import ./coverage { Coverage }
import ./formats { nozzles_csv, runs_csv, write_dots_csv }
import ./page_helpers { enter, exported, open_file, open_layout, selected_area }
import ./presets
import ./report { list_nozzles }
import ./small_charts { small_chart }
import ./standard_layout { standard_chart }

fn sha256_of(bytes: [u8]) -> Text { codec.hex(sha256.sha256(bytes)) }

// The SHA-256 of the charts' dots, runs, counts and warnings.
fn digest(charts: [Chart]) -> Text {
  var all = ""
  for chart in charts {
    (head, layers) = (chart.head, chart.layers())
    write_dots_csv(head, layers, piece => all.add(piece))
    all.add(runs_csv(head, layers))
    all.add(nozzles_csv(head, list_nozzles(chart, Coverage(layers))))
    for at in 0..layers.size {
      said = verdict(head, layers, at)
      all.add("{said.is_warning} {said.text}\n")
    }
  }

  sha256_of(all)
}

// These two digests are from the last build that had no Thickness.

test "but for the height of their patches, the samples have what they had" {
  var charts = presets.all.map(preset => standard_chart(preset.head))
  for at, height in [148, 148, 148, 324] {
    charts[at].drag(1, :bottom, 0, height - charts[at].blocks[1].area.height)
  }

  expect digest(charts) == "66758cfef887b0c7c72087b4536f3c211103ce336ddd462b93f1e261f9dcad62"
}

test "300 small charts have the dots, counts and warnings that they had" {
  expect digest(List.filled_by(300, seed => small_chart(u32(seed), thickest: 1)))
    == "d4ed588c8d361fc59c506351b479a492593ff45013f67ee2f4d323a3f42e2cf9"
}

// A chart comes back from the browser's storage, or else from a file.
fn open_old_chart(text: Str, is_stored: Bool = false) -> BrowserTab {
  tab = open_layout()
  if is_stored {
    tab.store(:local, "chart", text)
    tab.reload()
  } else {
    open_file(tab, "older.json", text)
  }

  tab
}

// The Kestrel's chart file, and the SHA-256 of its runs, as exported before there were labels.
const older_file = `{"head":{"name":"Kestrel","dpi":300,"pitch":4,"row_gap":16,"rows":[`
  + `{"ink":"black","nozzles":48,"offset":0},{"ink":"black","nozzles":48,"offset":2},`
  + `{"ink":"cyan","nozzles":48,"offset":0},{"ink":"magenta","nozzles":48,"offset":0},`
  + `{"ink":"yellow","nozzles":48,"offset":0}]},"paper":{"width":856,"height":423},"blocks":[`
  + `{"pattern":{"kind":"staircase","rows":"every_row","steps":8},`
  + `"area":{"x":28,"y":28,"width":800,"height":191}},`
  + `{"pattern":{"kind":"solid","rows":"every_row"},`
  + `"area":{"x":28,"y":247,"width":224,"height":148}},`
  + `{"pattern":{"kind":"ruler","reference":0,"compared":1,"direction":"across"},`
  + `"area":{"x":280,"y":247,"width":216,"height":60}},`
  + `{"pattern":{"kind":"ruler","reference":0,"compared":2,"direction":"across"},`
  + `"area":{"x":524,"y":247,"width":216,"height":60}},`
  + `{"pattern":{"kind":"ruler","reference":0,"compared":3,"direction":"across"},`
  + `"area":{"x":280,"y":335,"width":216,"height":60}},`
  + `{"pattern":{"kind":"ruler","reference":0,"compared":4,"direction":"across"},`
  + `"area":{"x":524,"y":335,"width":216,"height":60}},`
  + `{"pattern":{"kind":"ruler","reference":0,"compared":4,"direction":"down"},`
  + `"area":{"x":768,"y":247,"width":60,"height":148}}],"missing":[]}`

const older_runs = "2037d13c9f4c5a037fc1d22cc10c710cb10bb1835b0096a9d0187ce387eb2f27"

test "an older chart has its old dots until labels are switched on, and again after one Undo"
    with test_tabs {
  set_time_limit(120s)
  tab = open_old_chart(older_file, is_stored: each(false, true))
  for target in ["Layout", "Staircase 1"] { tab.click(target) }
  expect selected_area(tab) == "28 28 800 191" and not tab.is_checked("Labels")
  expect tab.is_enabled("Standard layout") and tab.value("Thickness") == "1"
  runs = exported(tab, "Runs of dots")
  expect runs.text().contains("\n248,106,black,K2,20,232,28,19\n")
  expect sha256_of(runs.body) == older_runs

  tab.click("Labels")
  expect selected_area(tab) == "28 28 800 229" and tab.is_checked("Labels")
  expect tab.value("Page height") == "461" and tab.is_disabled("Fit to head")

  // Its patch is still the shorter one.
  expect tab.is_enabled("Standard layout")
  expect exported(tab, "Runs of dots").text().contains("\n268,134,black,K2,20,252,56,15\n")

  tab.click("Undo")
  expect not tab.is_checked("Labels") and exported(tab, "Runs of dots").body == runs.body
}

// The same chart and its runs, as exported when it had labels and its patch was still 148 high.
const short_patch_file = older_file
  .replace(`"steps":8`, `"steps":8,"has_labels":true,"thickness":1`)
  .replace(`"height":191`, `"height":229`)
  .replace(`"height":423`, `"height":461`)
  .replace(`"y":247`, `"y":285`)
  .replace(`"y":335`, `"y":373`)

const short_patch_runs = "72485e16583ffce0ccb53fa0ecc33f76f44fbb00012b09af85a960f881355990"

test "a chart with the shorter patch keeps it, as a layout of one's own, and gets a note"
    with test_tabs {
  set_time_limit(120s)
  tab = open_old_chart(short_patch_file, is_stored: each(false, true))
  expect sha256_of(exported(tab, "Runs of dots").body) == short_patch_runs
  tab.click("Head")
  enter(tab, "Row spacing", "10")
  for target in ["Layout", "Solid patch 1"] { tab.click(target) }
  expect selected_area(tab) == "28 285 224 148" and tab.is_enabled("Standard layout")
  expect tab.is_visible(
    "It's too short to show a streak for K1-38 to 48, K2-38 to 48, C-38 to 48, M-38 to 48, Y-38 to 48."
  )
}
