import json { Json }
import ./area { Area }
import ./head { Head, RowIndex, former_row, renumbered }
import ./mark { Kind, Mark, dashes_have_different_nozzles, dashes_stand_apart }
import ./ruler { Ruler }
import ./solid { Solid }
import ./staircase { Staircase }

pub type Pattern = staircase(Staircase) | solid(Solid) | ruler(Ruler)
pub Pattern is Json { tag = :member("kind") }

// A block stores no dots. They're worked out from its area and the head, so they can't be stale.
pub data Block is Json { pattern: Pattern, area: Area }

// Whether the head has every row that the pattern asks for.
pub fn Pattern.suits(self, head: Head) -> Bool {
  match self {
    :staircase(stairs) => stairs.rows.suits(head)
    :solid(patch) => patch.rows.suits(head)
    :ruler(ruler) => ruler.reference < head.rows.size and ruler.compared < head.rows.size
  }
}

// The same pattern once a row has left the head, or none if it can't do without that row.
pub fn Pattern.without_row(self, row: RowIndex) -> Pattern? {
  claim (result is none) == @names_row(row)
  claim if result is some(pattern) { pattern.stands_for(self, row) }

  match self {
    :staircase(stairs) =>
      Pattern.staircase(Staircase { ..stairs, rows: try stairs.rows.without_row(row) })
    :solid(patch) => Pattern.solid(Solid { rows: try patch.rows.without_row(row) })
    :ruler(ruler) => {
      reference = try renumbered(ruler.reference, row)
      compared = try renumbered(ruler.compared, row)
      Pattern.ruler(Ruler { ..ruler, reference, compared })
    }
  }
}

pub spec fn Pattern.names_row(self, row: RowIndex) -> Bool {
  match self {
    :staircase(stairs) => stairs.rows == :only(row)
    :solid(patch) => patch.rows == :only(row)
    :ruler(ruler) => ruler.reference == row or ruler.compared == row
  }
}

// Whether this prints what `former` did, with the same rows, before another was removed.
pub spec fn Pattern.stands_for(self, former: Pattern, removed: Int) -> Bool {
  match (self, former) {
    (:staircase(now), :staircase(was)) =>
      now == Staircase { ..was, rows: now.rows } and now.rows.stands_for(was.rows, removed)
    (:solid(now), :solid(was)) => now.rows.stands_for(was.rows, removed)
    (:ruler(now), :ruler(was)) => now.direction == was.direction
      and former_row(now.reference, removed) == was.reference
      and former_row(now.compared, removed) == was.compared
    else => false
  }
}

pub spec fn Pattern.prints(self, kind: Kind) -> Bool {
  match self {
    :staircase(_) => kind is :dash | :label
    :solid(_) => kind == :patch_line
    :ruler(_) => kind == :ruler_line
  }
}

pub fn Block.is_full_staircase(self, head: Head) -> Bool {
  @pattern is :staircase(stairs) and stairs.is_full(head, @area)
}

pub fn Block.marks(self, head: Head) -> List<Mark> {
  require @pattern.suits(head)
  claim never panics
  claim every mark in result { head.has(mark.nozzle) and mark.is_inside(@area) }
  claim every mark in result { @pattern.prints(mark.kind) }
  claim if @pattern is :staircase(_) {
    dashes_stand_apart(result) and dashes_have_different_nozzles(result)
  }

  claim @pattern is :staircase(_) or every mark in result { mark.thickness == 1 }
  claim if @pattern is :staircase(stairs) { result == stairs.marks(head, @area) }
  claim if @pattern is :solid(patch) { result == patch.marks(head, @area) }
  claim if @pattern is :ruler(ruler) { result == ruler.marks(head, @area) }

  match @pattern {
    :staircase(stairs) => stairs.marks(head, @area)
    :solid(patch) => patch.marks(head, @area)
    :ruler(ruler) => ruler.marks(head, @area)
  }
}
