// What Trace says about a dot.
import ./advice { Advice, long_tick_rule, verdict, warning }
import ./head { Head }
import ./layer { Layer }
import ./ruler { Ruler }
import ./tracing { Hit, nozzles_at }

const only_a_label = "This dot is part of a label, and a label tests nothing."

// How much a traced dot says about its nozzle. (x, y) is the dot's place on the page.
pub fn trace_advice(head: Head, layers: [Layer], found: Hit?, x: Int, y: Int) -> Advice {
  // For a dot of a staircase, it says "This mark is separate" just when that tests its nozzle.
  claim if found is some(dash) and dash.is_in(layers) and dash.mark.covers(x, y) {
    if layers[dash.at].block.pattern is :staircase(_) {
      result.is_warning != dash.is_separate(layers)
    }
  }

  // Neither a label nor a line of a solid patch is ever passed off as a test.
  claim if found is some(label) and label.mark.kind == :label { result.is_warning }
  claim if found is some(line)
      and line.is_in(layers)
      and layers[line.at].block.pattern is :solid(_) {
    result.is_warning
  }

  // A ruler that has a warning in Layout gives that reason here, and no reading. Any other gives a
  // reading wherever just one nozzle prints.
  claim if found is some(tick)
      and tick.is_in(layers)
      and layers[tick.at].block.pattern is :ruler(_) {
    in_layout = verdict(head, layers, tick.at)
    if in_layout.is_warning {
      result.is_warning and result.text.ends_with(in_layout.text)
    } else {
      result.is_warning == (nozzles_at(layers, x, y).size > 1)
    }
  }

  claim if result.is_warning { ruler_reading never called }

  hit = found else return warning("This nozzle never fires, so the chart can't show it failing.")
  caveat: Text? = if hit.mark.kind == :label {
    only_a_label
  } else {
    ruler_caveat(head, layers, hit.at)
  }

  sharing = nozzles_at(layers, x, y).map(nozzle => head.nozzle_name(nozzle))
  if sharing.size > 1 {
    overlap = "Blocks overlap here, so {sharing.join(" and ")} print on the same dot."
    return warning(if caveat is some(text) { "{overlap} {text}" } else { overlap })
  }

  if caveat is some(text) { return warning(text) }
  block = layers[hit.at].block
  match block.pattern {
    :staircase(_) if hit.is_separate(layers) => Advice {
      text: "This mark is separate, so only this nozzle can leave it blank.",
    }
    :staircase(_) => warning("Another block touches this mark, so it doesn't test its nozzle.")
    :solid(_) => warning("Lines in a solid patch run together. Confirm the nozzle on a staircase.")
    :ruler(ruler) => ruler_reading(head, ruler, ruler.reading_at(block.area, x, y))
  }
}

// Why the block at `at` gives no reading, if it's a ruler that has a warning.
fn ruler_caveat(head: Head, layers: [Layer], at: Int) -> Text? {
  if layers[at].block.pattern is not :ruler(_) { return none }
  said = verdict(head, layers, at)
  if said.is_warning { "This ruler can't be read. {said.text}" } else { none }
}

fn ruler_reading(head: Head, ruler: Ruler, number: Int) -> Advice {
  way = match ruler.direction {
    :across => if number < 0 { "left of" } else { "right of" }
    :down => if number < 0 { "above" } else { "below" }
  }

  microns = (head.millimeters(number.abs()) * 1000.0).to_fixed(0)
  error = "lands {number.abs().with_noun("dot", "dots")} ({microns} µm) {way}"
  finding = if number == 0 { "is aligned with" } else { error }
  (compared, reference) = (head.row_name(ruler.compared), head.row_name(ruler.reference))
  reading = "If the ticks at {number} line up on your print, {compared} {finding} {reference}."
  Advice { text: "{reading} {long_tick_rule(head, ruler)}" }
}

// How a dash is read off its staircase's labels, as in "17 + 3".
pub fn label_reading(layers: [Layer], hit: Hit) -> Text? {
  :staircase(stairs) = layers[hit.at].block.pattern else return none
  if hit.mark.kind != :dash or not stairs.has_labels { return none }
  (flight, step) = stairs.flight_and_step(hit.mark.nozzle)
  "{flight} + {step}"
}
