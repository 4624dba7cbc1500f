// What Trace says about a dot.
import ./advice { Advice, long_tick_rule, verdict, warning }
import ./block { Block }
import ./head { Head }
import ./layer { Layer }
import ./tracing { Hit, nozzles_at }

const only_a_label = "This dot is part of a label, and a label tests nothing."

// How much a traced dot says about its nozzle. (x, y) is the dot's place on the page.
pub fn trace_advice(head: Head, layers: [Layer], found: Hit?, x: Int, y: Int) -> Advice {
  // For a dot of a staircase, it says "This mark is separate" just when that tests its nozzle.
  claim if found is some(dash) and dash.is_in(layers) and dash.mark.covers(x, y) {
    if layers[dash.at].block.pattern is :staircase(_) {
      result.is_warning != dash.is_separate(layers)
    }
  }

  // Neither a label nor a line of a solid patch is ever passed off as a test.
  claim if found is some(label) and label.mark.kind == :label { result.is_warning }
  claim if found is some(line)
      and line.is_in(layers)
      and layers[line.at].block.pattern is :solid(_) {
    result.is_warning
  }

  // A ruler that has a warning in Layout gives that reason here, and no reading. Any other gives a
  // reading wherever just one nozzle prints.
  claim if found is some(tick)
      and tick.is_in(layers)
      and layers[tick.at].block.pattern is :ruler(_) {
    in_layout = verdict(head, layers, tick.at)
    if in_layout.is_warning {
      result.is_warning and result.text.ends_with(in_layout.text)
    } else {
      result.is_warning == (nozzles_at(layers, x, y).size > 1)
    }
  }

  claim if result.is_warning { ruler_reading never called }

  hit = found else return warning("This nozzle never fires, so the chart can't show it failing.")
  overlap = overlap_at(head, layers, x, y)

  // The first arm that fits wins. So an overlap comes before what's said of a label or of a ruler
  // that can't be read, and takes the place of anything else.
  match hit.mark.kind {
    :label => warning_after(overlap, only_a_label)
    :ruler_line if fault_of(head, layers, hit.at) is some(fault) =>
      warning_after(overlap, "This ruler can't be read. {fault}")
    _ if overlap is some(text) => warning(text)
    :dash if hit.is_separate(layers) => Advice {
      text: "This mark is separate, so only this nozzle can leave it blank.",
    }
    :dash => warning("Another block touches this mark, so it doesn't test its nozzle.")
    :patch_line =>
      warning("Lines in a solid patch run together. Confirm the nozzle on a staircase.")
    :ruler_line => ruler_reading(head, layers[hit.at].block, x, y)
  }
}

// Says so if several nozzles print on a dot.
fn overlap_at(head: Head, layers: [Layer], x: Int, y: Int) -> Text? {
  sharing = nozzles_at(layers, x, y).map(nozzle => head.nozzle_name(nozzle))
  if sharing.size <= 1 { return none }
  "Blocks overlap here, so {sharing.join(" and ")} print on the same dot."
}

fn warning_after(overlap: Text?, text: Str) -> Advice {
  if overlap is some(first) { warning("{first} {text}") } else { warning(text) }
}

// The warning that a block has in Layout, if it has one.
fn fault_of(head: Head, layers: [Layer], at: Int) -> Text? {
  said = verdict(head, layers, at)
  if said.is_warning { said.text } else { none }
}

fn ruler_reading(head: Head, block: Block, x: Int, y: Int) -> Advice {
  :ruler(ruler) = block.pattern else panic("only a ruler prints a ruler's lines")
  number = ruler.reading_at(block.area, x, y)
  way = match ruler.direction {
    :across => if number < 0 { "left of" } else { "right of" }
    :down => if number < 0 { "above" } else { "below" }
  }

  microns = (head.millimeters(number.abs()) * 1000.0).to_fixed(0)
  error = "lands {number.abs().with_noun("dot", "dots")} ({microns} µm) {way}"
  outcome = if number == 0 { "is aligned with" } else { error }
  (compared, reference) = (head.row_name(ruler.compared), head.row_name(ruler.reference))
  reading = "If the ticks at {number} line up on your print, {compared} {outcome} {reference}."
  Advice { text: "{reading} {long_tick_rule(head, ruler)}" }
}

// How a dash is read off its staircase's labels, as in "17 + 3".
pub fn label_reading(layers: [Layer], hit: Hit) -> Text? {
  :staircase(stairs) = layers[hit.at].block.pattern else return none
  if hit.mark.kind != :dash or not stairs.has_labels { return none }
  (flight, step) = stairs.flight_and_step(hit.mark.nozzle)
  "{flight} + {step}"
}
