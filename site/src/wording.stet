// What the page calls a block, and says about it.
import ./block { Block, Pattern }
import ./head { Head }
import ./layer { Layer, is_clear }
import ./row_choice { RowChoice }
import ./ruler { Ruler }
import ./staircase { Staircase }

pub data Advice { text: Text, is_warning: Bool = false }

fn kind_name(pattern: Pattern) -> Str {
  match pattern {
    :staircase(_) => "Staircase"
    :solid(_) => "Solid patch"
    :ruler(_) => "Ruler"
  }
}

// Blocks are numbered among those of their kind, as in "Ruler 2".
pub fn block_name(blocks: [Block], at: Int) -> Text {
  kind = kind_name(blocks[at].pattern)
  "{kind} {blocks[..at].count(block => kind_name(block.pattern) == kind) + 1}"
}

pub fn rows_used(head: Head, pattern: Pattern) -> Text {
  match pattern {
    :staircase(stairs) => choice_name(head, stairs.rows)
    :solid(patch) => choice_name(head, patch.rows)
    :ruler(ruler) => "{head.row_name(ruler.compared)} against {head.row_name(ruler.reference)}, {ruler.direction.name}"
  }
}

fn choice_name(head: Head, rows: RowChoice) -> Text {
  match rows {
    :every_row => "Every row"
    :only(row) => "Row {head.row_name(row)}"
  }
}

// How well a block does its job.
pub fn advice(head: Head, layers: [Layer], at: Int) -> Advice {
  block = layers[at].block
  match block.pattern {
    :staircase(stairs) => staircase_advice(head, layers, at, stairs)
    :solid(_) => Advice { text: "A patch shows streaks, but tests no nozzle by itself." }
    :ruler(ruler) => ruler_advice(ruler, ruler.reach(block.area))
  }
}

fn staircase_advice(head: Head, layers: [Layer], at: Int, stairs: Staircase) -> Advice {
  marks = layers[at].marks
  left_out = head.nozzles().count(nozzle => stairs.rows.has(nozzle.row)) - marks.size
  touched = marks.count(mark => not is_clear(layers, at, mark))

  var faults = List<Text>()
  if left_out > 0 {
    faults.push("There's no room for {left_out.with_noun("mark", "marks")}.")
  }

  if touched > 0 {
    faults.push("Another block touches {touched.with_noun("mark", "marks")}, which can't count.")
  }

  if not faults.is_empty() { return Advice { text: faults.join(" "), is_warning: true } }
  match stairs.rows {
    :every_row => Advice { text: "It's full: every nozzle has one separate mark." }
    :only(row) => Advice { text: "Every nozzle of row {head.row_name(row)} has one separate mark." }
  }
}

fn ruler_advice(ruler: Ruler, reach: Int) -> Advice {
  if ruler.reference == ruler.compared {
    Advice { text: "A ruler needs two different rows to compare.", is_warning: true }
  } else if reach == 0 {
    Advice { text: "It's too short to measure anything.", is_warning: true }
  } else {
    Advice { text: "It measures an error of up to {reach.with_noun("dot", "dots")} each way." }
  }
}
