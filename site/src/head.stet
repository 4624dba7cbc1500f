// An inkjet head, as an engineer describes it.
//
// The head travels across the page, and each of its rows of nozzles runs down the page. So a nozzle
// that keeps firing draws a level line. Every distance is a whole number of dots.
import json { Json }

pub const max_rows = 8
pub const max_nozzles = 512
pub const max_offset = 1000
pub const max_pitch = 8
pub const max_row_gap = 500
pub const min_dpi = 50
pub const max_dpi = 2400

pub type RowIndex = Int where 0 <= it < max_rows
pub type NozzleIndex = Int where 0 <= it < max_nozzles
pub type NozzleCount = Int where 1 <= it <= max_nozzles
pub type Offset = Int where 0 <= it <= max_offset
pub type Pitch = Int where 1 <= it <= max_pitch
pub type RowGap = Int where 1 <= it <= max_row_gap
pub type Dpi = Int where min_dpi <= it <= max_dpi

pub table Ink   | label: Str      | code: Str | color: Literal {
  black         | "Black"         | "K"       | "#20242c"
  cyan          | "Cyan"          | "C"       | "#009fdf"
  magenta       | "Magenta"       | "M"       | "#e0218a"
  yellow        | "Yellow"        | "Y"       | "#e8b400"
  light_cyan    | "Light cyan"    | "LC"      | "#6cc8ec"
  light_magenta | "Light magenta" | "LM"      | "#f08fc0"
  gray          | "Gray"          | "GY"      | "#8a909b"
  orange        | "Orange"        | "OR"      | "#f47920"
  green         | "Green"         | "GN"      | "#12a35a"
  violet        | "Violet"        | "V"       | "#7446c8"
}

pub Ink is Json

// `offset` is how far the row's first nozzle is below the top of the head.
pub data Row is Json { ink: Ink, nozzles: NozzleCount, offset: Offset = 0 }

// `pitch` is the distance between neighbors in a row, and `row_gap` that between neighboring rows.
pub data Head is Json { name: Text, dpi: Dpi, pitch: Pitch, row_gap: RowGap, rows: List<Row> }
  where 1 <= rows.size <= max_rows

// Both parts count from 0, though people see nozzles numbered from 1.
pub data Nozzle is Json { row: RowIndex, index: NozzleIndex }

pub fn Head.has(self, nozzle: Nozzle) -> Bool {
  nozzle.row < @rows.size and nozzle.index < @rows[nozzle.row].nozzles
}

// Every nozzle, a row at a time.
pub fn Head.nozzles(self) -> List<Nozzle> {
  claim every nozzle in result { @has(nozzle) }
  claim every nozzle: Nozzle {
    result.count(it => it == nozzle) == if @has(nozzle) { 1 } else { 0 }
  }

  var nozzles = List<Nozzle>()
  for row in 0..@rows.size {
    for index in 0..@rows[row].nozzles {
      invariant every nozzle: Nozzle {
        is_done = nozzle.row < row or (nozzle.row == row and nozzle.index < index)
        nozzles.count(it => it == nozzle) == if @has(nozzle) and is_done { 1 } else { 0 }
      }

      nozzles.push(Nozzle { row, index })
    }
  }

  nozzles
}

// How far a nozzle is below the top of the head.
pub fn Head.depth_of(self, nozzle: Nozzle) -> Int {
  require nozzle.row < @rows.size

  @rows[nozzle.row].offset + nozzle.index * @pitch
}

// The height of the band that the head covers in one pass.
pub fn Head.swath(self) -> Int {
  claim every nozzle: Nozzle {
    if @has(nozzle) { @depth_of(nozzle) < result }
  }

  claim any row in @rows { result == row.offset + (row.nozzles - 1) * @pitch + 1 }

  var swath = 0
  for row in @rows {
    swath = max(swath, row.offset + (row.nozzles - 1) * @pitch + 1)
  }

  swath
}

// A row goes by its ink, as in "M". Rows that share an ink are numbered, as in "K1" and "K2".
pub fn Head.row_name(self, row: Int) -> Text {
  require 0 <= row < @rows.size
  claim never panics

  ink = @rows[row].ink
  if @rows.count(other => other.ink == ink) == 1 { return ink.code }
  "{ink.code}{@rows[..row].count(other => other.ink == ink) + 1}"
}

pub fn Head.nozzle_name(self, nozzle: Nozzle) -> Text {
  "{@row_name(nozzle.row)}-{nozzle.index + 1}"
}

// Names the nozzles, with neighbors run together, as in "K-3 to 9".
pub fn Head.run_names(self, nozzles: [Nozzle]) -> List<Text> {
  var runs = List<(Nozzle, Int)>()
  for nozzle in nozzles {
    if runs.last() is some((first, last)) and first.row == nozzle.row and last + 1 == nozzle.index {
      runs[runs.size - 1].1 = nozzle.index
    } else {
      runs.push((nozzle, nozzle.index))
    }
  }

  runs.map(((first, last)) => {
    if first.index == last { @nozzle_name(first) } else { "{@nozzle_name(first)} to {last + 1}" }
  })
}

pub fn Head.millimeters(self, dots: Int) -> F64 { F64(dots) * 25.4 / F64(@dpi) }

// A row's index once another has been removed, or none if it's the one that went.
pub fn renumbered(row: RowIndex, removed: RowIndex) -> RowIndex? {
  if row == removed { return none }
  if row > removed { row - 1 } else { row }
}

// The index that a row had before another was removed.
pub spec fn former_row(row: Int, removed: Int) -> Int {
  if row < removed { row } else { row + 1 }
}
