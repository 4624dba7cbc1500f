// The chart that's open, and all that follows from it.
import ./arranging { standard_chart }
import ./coverage { Coverage }
import ./presets
import ./report { list_nozzles }

pub live current = standard_chart(presets.all[0].head)
pub live layers = @current.layers()
pub live entries = list_nozzles(@current, Coverage(@layers))
