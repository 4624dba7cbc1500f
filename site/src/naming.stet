// What the page calls a block, and the rows that it uses.
import ./block { Block, Pattern }
import ./head { Head }
import ./row_choice { RowChoice }

fn kind_name(pattern: Pattern) -> Str {
  match pattern {
    :staircase(_) => "Staircase"
    :solid(_) => "Solid patch"
    :ruler(_) => "Ruler"
  }
}

// Blocks are numbered among those of their kind, as in "Ruler 2".
pub fn block_name(blocks: [Block], at: Int) -> Text {
  kind = kind_name(blocks[at].pattern)
  "{kind} {blocks[..at].count(block => kind_name(block.pattern) == kind) + 1}"
}

pub fn rows_used(head: Head, pattern: Pattern) -> Text {
  match pattern {
    :staircase(stairs) => choice_name(head, stairs.rows)
    :solid(patch) => choice_name(head, patch.rows)
    :ruler(ruler) => "{head.row_name(ruler.compared)} against {head.row_name(ruler.reference)}, {ruler.direction.name}"
  }
}

fn choice_name(head: Head, rows: RowChoice) -> Text {
  match rows {
    :every_row => "Every row"
    :only(row) => "Row {head.row_name(row)}"
  }
}
