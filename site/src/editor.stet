// The chart that's open, and all that follows from it.
import storage
import extra/undo as versions
import ./arranging { standard_chart }
import ./chart { Chart }
import ./coverage { Coverage }
import ./presets
import ./report { list_nozzles }

// Undo would erase another tab's work, so that tab's change ends this one's history.
live saved =
  storage.slot("chart", standard_chart(presets.all[0].head), on.outside_change: @history.clear())

var history = versions.History<Chart>.new()

pub live current = @saved.value
pub live layers = @current.layers()
pub live entries = list_nozzles(@current, Coverage(@layers))
pub live can_undo = @history.can_undo()
pub live can_redo = @history.can_redo()

// Makes a change as one step for Undo, and saves it.
pub fn change(make_change: fn(edit Chart)) {
  var next = copy @saved.value
  @history.change(edit next, make_change)
  @saved.set(next)
}

pub fn open(chart: Chart) { change(it => it = copy chart) }

pub fn undo() {
  var next = copy @saved.value
  if @history.undo(edit next) { @saved.set(next) }
}

pub fn redo() {
  var next = copy @saved.value
  if @history.redo(edit next) { @saved.set(next) }
}
