// What the page calls a block, and says about a block or a mark.
import ./area { Area }
import ./block { Block, Pattern }
import ./head { Head }
import ./layer { Layer, is_clear }
import ./row_choice { RowChoice }
import ./ruler { Ruler, least_depth }
import ./solid { Solid }
import ./staircase { Staircase }
import ./tracing { Hit, nozzles_at }

const only_a_label = "This dot is part of a label, and a label tests nothing."

pub data Advice { text: Text, is_warning: Bool = false }

fn warning(text: Str) -> Advice { Advice { text, is_warning: true } }

fn kind_name(pattern: Pattern) -> Str {
  match pattern {
    :staircase(_) => "Staircase"
    :solid(_) => "Solid patch"
    :ruler(_) => "Ruler"
  }
}

// Blocks are numbered among those of their kind, as in "Ruler 2".
pub fn block_name(blocks: [Block], at: Int) -> Text {
  kind = kind_name(blocks[at].pattern)
  "{kind} {blocks[..at].count(block => kind_name(block.pattern) == kind) + 1}"
}

pub fn rows_used(head: Head, pattern: Pattern) -> Text {
  match pattern {
    :staircase(stairs) => choice_name(head, stairs.rows)
    :solid(patch) => choice_name(head, patch.rows)
    :ruler(ruler) => "{head.row_name(ruler.compared)} against {head.row_name(ruler.reference)}, {ruler.direction.name}"
  }
}

fn choice_name(head: Head, rows: RowChoice) -> Text {
  match rows {
    :every_row => "Every row"
    :only(row) => "Row {head.row_name(row)}"
  }
}

// `staircases` has the positions of those that found no room to grow.
pub fn overrun_warning(blocks: [Block], staircases: [Int]) -> Text {
  names = staircases.map(at => block_name(blocks, at))
  subject = if names.size <= 2 { names.join(" and ") } else { "{names.size} staircases" }
  verb = if staircases.size == 1 { "runs" } else { "run" }
  "{subject} now {verb} under other blocks, since the page can't grow enough."
}

// How well a block does its job.
pub fn advice(head: Head, layers: [Layer], at: Int) -> Advice {
  spec layer = layers[at]
  spec area = layer.block.area
  spec is_untouched = every mark in layer.marks { is_clear(layers, at, mark) }
  spec are_dashes_untouched = every mark in layer.marks {
    mark.kind == :label or is_clear(layers, at, mark)
  }

  // It says that every nozzle of a staircase's rows has one separate mark just when that's so.
  claim if layer.block.pattern is :staircase(stairs) and layer.marks == stairs.marks(head, area) {
    result.is_warning != (stairs.gives_each_one_dash(head, layer.marks) and are_dashes_untouched)
  }

  // It says that a ruler measures just when that has two rows and room for them, and isn't hidden.
  claim if layer.block.pattern is :ruler(ruler) {
    result.is_warning
      != (ruler.reference != ruler.compared and ruler.can_measure(area) and is_untouched)
  }

  // It says that a patch shows streaks just when each of its rows prints in it.
  claim if layer.block.pattern is :solid(patch) {
    result.is_warning != every row in 0..head.rows.size {
      if patch.rows == :every_row or patch.rows == :only(row) {
        any mark in layer.marks { mark.nozzle.row == row }
      }
    }
  }

  block = layers[at].block
  match block.pattern {
    :staircase(stairs) => staircase_advice(head, layers, at, stairs)
    :solid(patch) => patch_advice(head, layers[at], patch.rows)
    :ruler(ruler) => ruler_advice(head, layers, at, ruler)
  }
}

fn staircase_advice(head: Head, layers: [Layer], at: Int, stairs: Staircase) -> Advice {
  area = layers[at].block.area
  left_out = stairs.count_left_out(head, area)
  touched = layers[at].marks.count(mark => mark.kind == :dash and not is_clear(layers, at, mark))

  var faults = List<Text>()
  if left_out > 0 {
    faults.push("There's no room for {left_out.with_noun("mark", "marks")}.")
  }

  if touched > 0 {
    faults.push("Another block touches {touched.with_noun("mark", "marks")}, which can't count.")
  }

  if not faults.is_empty() { return warning(faults.join(" ")) }
  match stairs.rows {
    :every_row if stairs.is_full(head, area) => Advice {
      text: "It's full: every nozzle has one separate mark.",
    }
    :every_row => Advice { text: "Every nozzle has one separate mark." }
    :only(row) => Advice { text: "Every nozzle of row {head.row_name(row)} has one separate mark." }
  }
}

// Says so if a staircase's dashes print thinner than its Thickness.
pub fn thinning_note(head: Head, stairs: Staircase) -> Text? {
  claim (result is none) == (stairs.due_thickness(head) == stairs.thickness)

  printed = stairs.dash_thickness(head)
  if printed == stairs.thickness { return none }
  dots = printed.with_noun("dot", "dots")
  "Its dashes print {dots} thick, since thicker ones would touch. More steps would make room."
}

// Says so if a patch is too short for some nozzles of its rows, which could be dead unseen.
pub fn short_patch_note(head: Head, patch: Solid, area: Area) -> Text? {
  require patch.rows.suits(head)
  claim (result is none) == patch.too_short_for(head, area).is_empty()

  left_out = patch.too_short_for(head, area)
  if left_out.is_empty() { return none }
  "It's too short to show a streak for {head.run_names(left_out).join(", ")}."
}

fn patch_advice(head: Head, layer: Layer, rows: RowChoice) -> Advice {
  var left_out = List<Text>()
  for row in 0..head.rows.size {
    if rows.has(row) and not layer.marks.any(mark => mark.nozzle.row == row) {
      left_out.push(head.row_name(row))
    }
  }

  if left_out.is_empty() {
    Advice { text: "A patch shows streaks, but tests no nozzle by itself." }
  } else {
    warning("It's too narrow, so there's no stripe for {left_out.join(", ")}.")
  }
}

fn ruler_advice(head: Head, layers: [Layer], at: Int, ruler: Ruler) -> Advice {
  area = layers[at].block.area
  reach = ruler.reach(area)
  if ruler.reference == ruler.compared {
    warning("A ruler needs two different rows to compare.")
  } else if reach == 0 {
    warning("It's too short to measure anything.")
  } else if not ruler.shows_long_ticks(area) {
    warning("It's too thin to show long ticks at 0. Make it at least {least_depth} dots deep.")
  } else if layers[at].marks.any(mark => not is_clear(layers, at, mark)) {
    warning("Another block touches its marks, and may hide them.")
  } else {
    promise = "It measures an error of up to {reach.with_noun("dot", "dots")} each way."
    Advice { text: "{promise} {long_tick_rule(head, ruler)}" }
  }
}

fn long_tick_rule(head: Head, ruler: Ruler) -> Text {
  (compared, reference) = (head.row_name(ruler.compared), head.row_name(ruler.reference))
  "A reading counts only if {compared}'s long tick is nearer to {reference}'s long tick than to "
    + "any of {reference}'s others. Otherwise the error is beyond the ruler's reach, on the side "
    + "where {compared}'s long tick lies."
}

// How much a traced dot says about its nozzle. (x, y) is the dot's place on the page.
pub fn trace_advice(head: Head, layers: [Layer], found: Hit?, x: Int, y: Int) -> Advice {
  // For a dot of a staircase, it says "This mark is separate" just when that tests its nozzle.
  claim if found is some(dash) and dash.is_in(layers) and dash.mark.covers(x, y) {
    if layers[dash.at].block.pattern is :staircase(_) {
      result.is_warning != dash.is_separate(layers)
    }
  }

  // Neither a label nor a line of a solid patch is ever passed off as a test.
  claim if found is some(label) and label.mark.kind == :label { result.is_warning }
  claim if found is some(line)
      and line.is_in(layers)
      and layers[line.at].block.pattern is :solid(_) {
    result.is_warning
  }

  // A ruler that has a warning in Layout gives that reason here, and no reading. Any other gives a
  // reading wherever just one nozzle prints.
  claim if found is some(tick)
      and tick.is_in(layers)
      and layers[tick.at].block.pattern is :ruler(_) {
    in_layout = advice(head, layers, tick.at)
    if in_layout.is_warning {
      result.is_warning and result.text.ends_with(in_layout.text)
    } else {
      result.is_warning == (nozzles_at(layers, x, y).size > 1)
    }
  }

  claim if result.is_warning { ruler_reading never called }

  hit = found else return warning("This nozzle never fires, so the chart can't show it failing.")
  caveat: Text? = if hit.mark.kind == :label {
    only_a_label
  } else {
    ruler_caveat(head, layers, hit.at)
  }

  sharing = nozzles_at(layers, x, y).map(nozzle => head.nozzle_name(nozzle))
  if sharing.size > 1 {
    overlap = "Blocks overlap here, so {sharing.join(" and ")} print on the same dot."
    return warning(if caveat is some(text) { "{overlap} {text}" } else { overlap })
  }

  if caveat is some(text) { return warning(text) }
  block = layers[hit.at].block
  match block.pattern {
    :staircase(_) if hit.is_separate(layers) => Advice {
      text: "This mark is separate, so only this nozzle can leave it blank.",
    }
    :staircase(_) => warning("Another block touches this mark, so it doesn't test its nozzle.")
    :solid(_) => warning("Lines in a solid patch run together. Confirm the nozzle on a staircase.")
    :ruler(ruler) => ruler_reading(head, ruler, ruler.reading_at(block.area, x, y))
  }
}

// Why the block at `at` gives no reading, if it's a ruler that has a warning.
fn ruler_caveat(head: Head, layers: [Layer], at: Int) -> Text? {
  :ruler(ruler) = layers[at].block.pattern else return none
  said = ruler_advice(head, layers, at, ruler)
  if said.is_warning { "This ruler can't be read. {said.text}" } else { none }
}

// How a dash is read off its staircase's labels, as in "17 + 3".
pub fn label_reading(layers: [Layer], hit: Hit) -> Text? {
  :staircase(stairs) = layers[hit.at].block.pattern else return none
  if hit.mark.kind != :dash or not stairs.has_labels { return none }
  (flight, step) = stairs.flight_and_step(hit.mark.nozzle)
  "{flight} + {step}"
}

fn ruler_reading(head: Head, ruler: Ruler, number: Int) -> Advice {
  way = match ruler.direction {
    :across => if number < 0 { "left of" } else { "right of" }
    :down => if number < 0 { "above" } else { "below" }
  }

  microns = (head.millimeters(number.abs()) * 1000.0).to_fixed(0)
  error = "lands {number.abs().with_noun("dot", "dots")} ({microns} µm) {way}"
  finding = if number == 0 { "is aligned with" } else { error }
  (compared, reference) = (head.row_name(ruler.compared), head.row_name(ruler.reference))
  reading = "If the ticks at {number} line up on your print, {compared} {finding} {reference}."
  Advice { text: "{reading} {long_tick_rule(head, ruler)}" }
}
