// What Layout says about how well a block does its job.
import ./area { Area }
import ./block { Block }
import ./fitting { Overruns }
import ./head { Head }
import ./layer { Layer, is_clear }
import ./naming { block_name }
import ./row_choice { RowChoice }
import ./ruler { Ruler, least_depth }
import ./solid { Solid }
import ./staircase { Staircase }

pub data Advice { text: Text, is_warning: Bool = false }

pub fn warning(text: Str) -> Advice { Advice { text, is_warning: true } }

// All that's said of a block, in the order in which it's shown: its verdict, and then any note.
pub fn block_advice(head: Head, layers: [Layer], at: Int) -> List<Advice> {
  spec block = layers[at].block
  spec has_note = match block.pattern {
    :staircase(stairs) => stairs.due_thickness(head) != stairs.thickness
    :solid(patch) => not patch.too_short_for(head, block.area).is_empty()
    :ruler(_) => false
  }

  claim result.size == if has_note { 2 } else { 1 }
  claim result[0] == verdict(head, layers, at)
  claim every note in result[1..] { not note.is_warning }

  var said: List<Advice> = [verdict(head, layers, at)]
  if note_on(head, layers[at].block) is some(text) { said.push(Advice { text }) }
  said
}

// Every block has one verdict, which is a warning if it doesn't do its job.
pub fn verdict(head: Head, layers: [Layer], at: Int) -> Advice {
  spec layer = layers[at]
  spec area = layer.block.area
  spec is_untouched = every mark in layer.marks { is_clear(layers, at, mark) }
  spec are_dashes_untouched = every mark in layer.marks {
    mark.kind == :label or is_clear(layers, at, mark)
  }

  // It says that every nozzle of a staircase's rows has one separate mark just when that's so.
  claim if layer.block.pattern is :staircase(stairs) and layer.marks == stairs.marks(head, area) {
    result.is_warning != (stairs.gives_each_one_dash(head, layer.marks) and are_dashes_untouched)
  }

  // It says that a ruler measures just when that has two rows and room for them, and isn't hidden.
  claim if layer.block.pattern is :ruler(ruler) {
    result.is_warning
      != (ruler.reference != ruler.compared and ruler.can_measure(area) and is_untouched)
  }

  // It says that a patch shows streaks just when each of its rows prints in it.
  claim if layer.block.pattern is :solid(patch) {
    result.is_warning != every row in 0..head.rows.size {
      if patch.rows == :every_row or patch.rows == :only(row) {
        any mark in layer.marks { mark.nozzle.row == row }
      }
    }
  }

  block = layers[at].block
  match block.pattern {
    :staircase(stairs) => staircase_verdict(head, layers, at, stairs)
    :solid(patch) => patch_verdict(head, layers[at], patch.rows)
    :ruler(ruler) => ruler_verdict(head, layers, at, ruler)
  }
}

fn staircase_verdict(head: Head, layers: [Layer], at: Int, stairs: Staircase) -> Advice {
  area = layers[at].block.area
  left_out = stairs.count_left_out(head, area)
  touched = layers[at].marks.count(mark => mark.kind == :dash and not is_clear(layers, at, mark))

  var faults = List<Text>()
  if left_out > 0 {
    faults.push("There's no room for {left_out.with_noun("mark", "marks")}.")
  }

  if touched > 0 {
    faults.push("Another block touches {touched.with_noun("mark", "marks")}, which can't count.")
  }

  if not faults.is_empty() { return warning(faults.join(" ")) }
  match stairs.rows {
    :every_row if stairs.is_full(head, area) => Advice {
      text: "It's full: every nozzle has one separate mark.",
    }
    :every_row => Advice { text: "Every nozzle has one separate mark." }
    :only(row) => Advice { text: "Every nozzle of row {head.row_name(row)} has one separate mark." }
  }
}

fn patch_verdict(head: Head, layer: Layer, rows: RowChoice) -> Advice {
  var left_out = List<Text>()
  for row in 0..head.rows.size {
    if rows.has(row) and not layer.marks.any(mark => mark.nozzle.row == row) {
      left_out.push(head.row_name(row))
    }
  }

  if left_out.is_empty() {
    Advice { text: "A patch shows streaks, but tests no nozzle by itself." }
  } else {
    warning("It's too narrow, so there's no stripe for {left_out.join(", ")}.")
  }
}

fn ruler_verdict(head: Head, layers: [Layer], at: Int, ruler: Ruler) -> Advice {
  area = layers[at].block.area
  reach = ruler.reach(area)
  if ruler.reference == ruler.compared {
    warning("A ruler needs two different rows to compare.")
  } else if reach == 0 {
    warning("It's too short to measure anything.")
  } else if not ruler.shows_long_ticks(area) {
    warning("It's too thin to show long ticks at 0. Make it at least {least_depth} dots deep.")
  } else if layers[at].marks.any(mark => not is_clear(layers, at, mark)) {
    warning("Another block touches its marks, and may hide them.")
  } else {
    promise = "It measures an error of up to {reach.with_noun("dot", "dots")} each way."
    Advice { text: "{promise} {long_tick_rule(head, ruler)}" }
  }
}

pub fn long_tick_rule(head: Head, ruler: Ruler) -> Text {
  (compared, reference) = (head.row_name(ruler.compared), head.row_name(ruler.reference))
  "A reading counts only if {compared}'s long tick is nearer to {reference}'s long tick than to "
    + "any of {reference}'s others. Otherwise the error is beyond the ruler's reach, on the side "
    + "where {compared}'s long tick lies."
}

// A note tells of something that a block can't give, and is no warning.
fn note_on(head: Head, block: Block) -> Text? {
  match block.pattern {
    :staircase(stairs) => thinning_note(head, stairs)
    :solid(patch) => short_patch_note(head, patch, block.area)
    :ruler(_) => none
  }
}

// Says so if a staircase's dashes print thinner than its Thickness.
fn thinning_note(head: Head, stairs: Staircase) -> Text? {
  claim (result is none) == (stairs.due_thickness(head) == stairs.thickness)

  printed = stairs.dash_thickness(head)
  if printed == stairs.thickness { return none }
  dots = printed.with_noun("dot", "dots")
  "Its dashes print {dots} thick, since thicker ones would touch. More steps would make room."
}

// Says so if a patch is too short for some nozzles of its rows, which could be dead unseen.
fn short_patch_note(head: Head, patch: Solid, area: Area) -> Text? {
  require patch.rows.suits(head)
  claim (result is none) == patch.too_short_for(head, area).is_empty()

  left_out = patch.too_short_for(head, area)
  if left_out.is_empty() { return none }
  "It's too short to show a streak for {head.run_names(left_out).join(", ")}."
}

pub fn overrun_warning(blocks: [Block], staircases: Overruns) -> Text {
  names = staircases.map(at => block_name(blocks, at))
  subject = if names.size <= 2 { names.join(" and ") } else { "{names.size} staircases" }
  verb = if staircases.size == 1 { "runs" } else { "run" }
  "{subject} now {verb} under other blocks, since the page can't grow enough."
}
