// Downloading the chart, and opening one.
import browser
import icons { Icon }
import json
import uploads
import widgets/menus
import ./chart { Chart }
import ./editor
import ./formats { nozzles_csv, runs_csv, write_dots_csv }
import ./messages
import ./refusal { not_a_chart, why_refused }

// A list of this many dots is about 150 MB, and a much longer one could crash the tab.
const most_dots_listed = 4_000_000

table Download | ending: Str {
  dots         | "dots.csv"
  runs         | "runs.csv"
  nozzles      | "nozzles.csv"
  chart        | "chart.json"
}

fn download(kind: Download) {
  head = editor.current.head
  var parts = List<Blob>()
  match kind {
    :dots => write_dots_csv(head, editor.layers, piece => parts.push(Blob([piece])))
    :runs => parts.push(Blob([runs_csv(head, editor.layers)]))
    :nozzles => parts.push(Blob([nozzles_csv(head, editor.entries)]))
    :chart => parts.push(Blob([json.encode(editor.current)]))
  }

  name = if head.name.is_blank() { "head" } else { head.name.trim() }
  Files.download(File(parts, "{name}-{kind.ending}"))
}

action open(file: File) {
  queue if running

  text = await Files.read_text(file)
  if text is some(contents) and json.try_decode<Chart>(contents) is some(chart) {
    editor.open(chart)
    messages.show("Opened {Files.name(file)}.", kind: :success)
  } else {
    reason = if text is some(contents) { why_refused(contents) } else { not_a_chart }
    messages.show("{Files.name(file)} {reason}.", kind: :error)
  }
}

pub view OpenButton() {
  <uploads.FileButton
    aria-label="Open"
    accept=".json"
    multiple={false}
    on.files={for file in value { open(file) }}
  >
    <Icon name={icons.folder_open}/><span class="wide-only">"Open"</span>
  </uploads.FileButton>
}

pub view ExportMenu() {
  live dots = editor.entries.sum(entry => entry.firings)

  <menus.Menu class="primary" aria-label="Export">
    view label() {
      <Icon name={icons.download}/><span class="wide-only">"Export"</span>
    }
    <Choice kind={:dots} title="Dot coordinates" is_disabled={@dots > most_dots_listed}>
      if @dots > most_dots_listed {
        "{@dots.with_commas()} dots are too many to list. Export runs."
      } else {
        "CSV of {@dots.with_noun("dot", "dots")}, each with its nozzle"
      }
    </Choice>
    <Choice kind={:runs} title="Runs of dots">"A shorter CSV, with a line for each run"</Choice>
    <Choice kind={:nozzles} title="Nozzle report">
      "CSV of firings, tests and missing nozzles"
    </Choice>
    <Choice kind={:chart} title="Chart file">"The head and its layout, to open here again"</Choice>
  </menus.Menu>
}

view Choice(kind: Download, title: Str, is_disabled: Bool = false, children: view()) {
  <menus.MenuItem aria-label={title} disabled={is_disabled} on.click={download(kind)}>
    <span class="two-lines">{title}<small>children()</small></span>
  </menus.MenuItem>
}
