// The chart that's open, and all that follows from it.
import ./arranging { standard_chart }
import ./presets

pub live current = standard_chart(presets.all[0].head)
pub live layers = @current.layers()
