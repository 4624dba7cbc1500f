// The chart that's open, and all that follows from it.
import storage
import extra/undo as versions
import ./chart { Chart }
import ./coverage { Coverage }
import ./grip { Grip }
import ./messages
import ./presets
import ./report { list_nozzles }
import ./standard_layout { standard_chart }

// A block that's being dragged, and how many dots it has been dragged by.
data Drag { at: Int, grip: Grip, dx: Int = 0, dy: Int = 0 }

live saved = storage.slot("chart", standard_chart(presets.kestrel), on.outside_change: forget())

var history = versions.History<Chart>.new()

// This is a position in the chart's list of blocks.
var chosen: Int? = none
var drag: Drag? = none

// A drag shows at once, but isn't saved until it ends.
pub live current = with_drag(@saved.value, @drag)
pub live layers = @current.layers()
pub live counts = Coverage(@layers)
pub live entries = list_nozzles(@current, @counts)
pub live selected: Int? = if @chosen is some(at) and at < @current.blocks.size { at } else { none }
pub live is_dragging = @drag is not none
pub live can_undo = @history.can_undo()
pub live can_redo = @history.can_redo()

// Makes a change as one step for Undo, and saves it. Returns false if the chart was out of date.
pub fn change(make_change: fn(edit Chart)) -> ignorable Bool {
  var next = chart_to_edit() else return false
  @history.change(edit next, make_change)
  keep(next)
  true
}

pub fn open(chart: Chart) {
  catch_up()
  change(it => it = copy chart)
}

pub fn undo() {
  var next = chart_to_edit() else return
  if @history.undo(edit next) { keep(next) }
}

pub fn redo() {
  var next = chart_to_edit() else return
  if @history.redo(edit next) { keep(next) }
}

pub fn select(at: Int?) { @chosen = at }

pub fn begin_drag(at: Int, grip: Grip) {
  @chosen = at
  @drag = Drag { at, grip }
}

pub fn drag_by(dx: Int, dy: Int) { @drag = @drag.map(it => Drag { ..it, dx, dy }) }

pub fn finish_drag() {
  held = @drag.take() else return
  change(chart => chart.drag(held.at, held.grip, held.dx, held.dy))
}

pub fn cancel_drag() { @drag = none }

fn with_drag(take chart: Chart, held: Drag?) -> Chart {
  if held is some(it) { chart.drag(it.at, it.grip, it.dx, it.dy) }
  chart
}

// An edit names rows and blocks by their positions, so it only suits the chart that's on show.
fn chart_to_edit() -> Chart? {
  if not catch_up() { return @saved.value }
  messages.show(
    "Another tab had changed the chart. Here's the new one, so try that again.",
    kind: :warning,
  )
  none
}

// A tab that was frozen may have missed another's save. Returns whether this one had.
fn catch_up() -> ignorable Bool {
  shown = copy @saved.value
  @saved.read_again()
  if @saved.value == shown { return false }
  forget()
  true
}

fn keep(chart: Chart) {
  cancel_drag()

  // Once blocks have come or gone, the selected position may be another block's.
  if chart.blocks.size != @saved.value.blocks.size { @chosen = none }
  @saved.set(chart)
}

// Another tab has changed the chart, and Undo would erase its work.
fn forget() {
  cancel_drag()
  @history.clear()
  @chosen = none
}

task report_unreadable {
  run while @saved.is_unreadable

  messages.show(
    "The chart that was saved here can't be read, so this is a sample.",
    kind: :error,
    duration: 0s,
  )
}
