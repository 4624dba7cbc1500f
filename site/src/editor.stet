// The chart that's open, and all that follows from it.
import storage
import extra/undo as versions
import ./arranging { standard_chart }
import ./chart { Chart }
import ./coverage { Coverage }
import ./presets
import ./report { list_nozzles }

live saved = storage.slot("chart", standard_chart(presets.all[0].head), on.outside_change: forget())

var history = versions.History<Chart>.new()

// This is a position in the chart's list of blocks.
var chosen: Int? = none

pub live current = @saved.value
pub live layers = @current.layers()
pub live entries = list_nozzles(@current, Coverage(@layers))
pub live selected: Int? = if @chosen is some(at) and at < @current.blocks.size { at } else { none }
pub live can_undo = @history.can_undo()
pub live can_redo = @history.can_redo()

// Makes a change as one step for Undo, and saves it.
pub fn change(make_change: fn(edit Chart)) {
  var next = copy @saved.value
  @history.change(edit next, make_change)
  keep(next)
}

pub fn open(chart: Chart) { change(it => it = copy chart) }

pub fn undo() {
  var next = copy @saved.value
  if @history.undo(edit next) { keep(next) }
}

pub fn redo() {
  var next = copy @saved.value
  if @history.redo(edit next) { keep(next) }
}

pub fn select(at: Int?) { @chosen = at }

fn keep(chart: Chart) {
  // Once blocks have come or gone, the selected position may be another block's.
  if chart.blocks.size != @saved.value.blocks.size { @chosen = none }
  @saved.set(chart)
}

// Another tab has changed the chart, and Undo would erase its work.
fn forget() {
  @history.clear()
  @chosen = none
}
