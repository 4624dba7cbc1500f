// The small numerals that the head prints beside a ruler's ticks.

// A filled rectangle, measured from the corner of whatever it's part of.
pub data Stroke { x: Int, y: Int, width: Int, height: Int } where width >= 1

pub type Numeral = Int where -9 <= it <= 9

// A glyph is three cells wide and five high, and a cell is this many dots each way.
const cell = 2

pub const numeral_height = 5 * cell
pub const widest_numeral = 7 * cell

const minus = "... ... ### ... ..."

const digits: List<Text> = [
  "### #.# #.# #.# ###",
  ".#. ##. .#. .#. ###",
  "### ..# ### #.. ###",
  "### ..# ### ..# ###",
  "#.# #.# ### ..# ..#",
  "### #.. ### ..# ###",
  "### #.. ### #.# ###",
  "### ..# ..# ..# ..#",
  "### #.# ### #.# ###",
  "### #.# ### ..# ###",
]

pub fn numeral_width(number: Numeral) -> Int {
  if number < 0 { widest_numeral } else { 3 * cell }
}

// The strokes of a number whose top left corner is at (x, y).
pub fn numeral(number: Numeral, x: Int, y: Int) -> List<Stroke> {
  if number >= 0 { return glyph(digits[number], x, y) }
  glyph(minus, x, y) + glyph(digits[-number], x + 4 * cell, y)
}

fn glyph(picture: Str, x: Int, y: Int) -> List<Stroke> {
  var strokes = List<Stroke>()
  for at, symbol in picture.bytes {
    if symbol != '#' { continue }
    strokes.push(Stroke { x: x + at % 4 * cell, y: y + at / 4 * cell, width: cell, height: cell })
  }

  strokes
}
