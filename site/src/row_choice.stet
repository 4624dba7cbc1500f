import json { Json }
import ./head { Head, RowIndex, former_row, renumbered }

// The rows that a block prints with. Each gets a panel of the block, side by side.
pub type RowChoice = every_row | only(RowIndex)
pub RowChoice is Json

pub fn RowChoice.has(self, row: Int) -> Bool {
  match self {
    :every_row => true
    :only(chosen) => chosen == row
  }
}

pub fn RowChoice.panel_count(self, head: Head) -> Int {
  if self is :every_row { head.rows.size } else { 1 }
}

pub fn RowChoice.panel_of(self, row: Int) -> Int {
  if self is :every_row { row } else { 0 }
}

pub fn RowChoice.suits(self, head: Head) -> Bool {
  match self {
    :every_row => true
    :only(row) => row < head.rows.size
  }
}

// The same choice once a row has left the head, or none if that was the chosen row.
pub fn RowChoice.without_row(self, removed: RowIndex) -> RowChoice? {
  match self {
    :every_row => RowChoice.every_row
    :only(row) => RowChoice.only(try renumbered(row, removed))
  }
}

// Whether this means the rows that `former` did, before another was removed.
pub spec fn RowChoice.stands_for(self, former: RowChoice, removed: Int) -> Bool {
  match self {
    :every_row => former == :every_row
    :only(row) => former is :only(was) and was == former_row(row, removed)
  }
}
