// How much of the head the chart tests.
import ./coverage { Standing }
import ./editor
import ./nozzle_map { NozzleMap, Symbol }
import ./nozzle_table { NozzleTable }
import ./report { untested_runs }

const most_runs_named = 6

pub view CoveragePanel() {
  var shows_table = false
  live tested = editor.entries.count(entry => entry.standing == :tested)
  live total = editor.entries.size

  <section class="coverage" aria-label="Nozzle coverage">
    <div class="summary">
      <h2 class.success={@tested == @total} class.warning={@tested < @total} aria-live="polite">
        <strong>{@tested.with_commas()}</strong>
        <span>" of {@total.with_noun("nozzle", "nozzles")} tested"</span>
      </h2>
      <Verdict/>
      <ul class="legend">
        for standing in Standing.all {
          count = editor.entries.count(entry => entry.standing == standing)
          <li><Symbol standing={standing}/>"{standing.label} "<b>{count.with_commas()}</b></li>
        }
      </ul>
      <button class="small" on.click={@shows_table = true}>"List all nozzles"</button>
    </div>
    <NozzleMap/>
  </section>
  if @shows_table { <NozzleTable on.close={@shows_table = false}/> }
}

view Verdict() {
  live runs = untested_runs(editor.current.head, editor.entries)

  <p class="verdict muted">
    if @runs.is_empty() {
      "Each has a separate mark of its own."
    } else {
      "Untested: "
      for at, run in @runs[..min(@runs.size, most_runs_named)] key at {
        if at > 0 { ", " }
        <span>{run}</span>
      }
      if @runs.size > most_runs_named { " and more." } else { "." }
    }
  </p>
}
