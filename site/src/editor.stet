// The chart that's open, and all that follows from it.
import ./arranging { standard_chart }
import ./chart { Chart }
import ./coverage { Coverage }
import ./presets
import ./report { list_nozzles }

pub var current = standard_chart(presets.all[0].head)
pub live layers = @current.layers()
pub live entries = list_nozzles(@current, Coverage(@layers))

pub fn change(make_change: fn(edit Chart)) {
  var next = copy @current
  make_change(edit next)
  @current = next
}

pub fn open(chart: Chart) { change(it => it = copy chart) }
