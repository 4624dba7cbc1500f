// The head's rows, laid on their sides. Each nozzle has a bar for how often it fires.
import ./coverage { Standing }
import ./editor
import ./report { Entry }
import ./tracer

pub view NozzleMap() {
  live head = editor.current.head
  live busiest = max(editor.entries.map(entry => entry.firings).max() else 0, 1)

  <div class="map">
    <header class="muted">
      <span>"Firings of each nozzle, from the top of the head to the bottom"</span>
      <span>"Dots"</span>
    </header>
    for at, row in @head.rows key at {
      entries = editor.entries.filter(entry => entry.nozzle.row == at)
      <div class="map-row inked" style.color={row.ink.color}>
        <b>{@head.row_name(at)}</b>
        <div class="nozzles" class.dense={row.nozzles > 100} aria-hidden="true">
          for index, entry in entries key index {
            <Cell entry={entry} name={@head.nozzle_name(entry.nozzle)} busiest={@busiest}/>
          }
        </div>
        <span class="total">{entries.sum(entry => entry.firings).with_commas()}</span>
      </div>
    }
  </div>
}

// A cell is a shortcut for the pointer. By keyboard or screen reader, the table of nozzles does its
// job.
view Cell(entry: Entry, name: Str, busiest: Int) {
  <span
    class="nozzle {entry.standing.name}"
    data-tip="{name}: {entry.firings.with_noun("dot", "dots")}. {entry.standing.label}."
    role="presentation"
    class.missing={entry.is_missing}
    class.traced={tracer.traced == entry.nozzle}
    on.click={tracer.show(entry.nozzle)}
  >
    <i style.height="{(entry.firings * 55).ceil_div(busiest)}%"></i>
  </span>
}

pub view Symbol(standing: Standing) {
  <span class="symbol {standing.name}"></span>
}
