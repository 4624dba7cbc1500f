// The small numerals that the head prints beside a ruler's ticks.
import ./stroke { Stroke }

pub type Numeral = Int where -9 <= it <= 9

// A glyph is three cells wide and five high, and a cell is this many dots each way.
const cell = 2

pub const numeral_height = 5 * cell
pub const widest_numeral = 7 * cell

// Five lines of three cells, with spaces between them.
type Picture = Text where it.size == 19

const minus: Picture = "... ... ### ... ..."

const digits: List<Picture> = [
  "### #.# #.# #.# ###",
  ".#. ##. .#. .#. ###",
  "### ..# ### #.. ###",
  "### ..# ### ..# ###",
  "#.# #.# ### ..# ..#",
  "### #.. ### ..# ###",
  "### #.. ### #.# ###",
  "### ..# ..# ..# ..#",
  "### #.# ### #.# ###",
  "### #.# ### ..# ###",
]

pub fn numeral_width(number: Numeral) -> Int {
  if number < 0 { widest_numeral } else { 3 * cell }
}

// The strokes of a number whose top left corner is at (x, y).
pub fn numeral(number: Numeral, x: Int, y: Int) -> List<Stroke> {
  claim every stroke in result {
    stroke.ends_by(x + numeral_width(number) + cell, y + numeral_height)
  }

  if number >= 0 { return glyph(digits[number], x, y) }
  glyph(minus, x, y) + glyph(digits[-number], x + 4 * cell, y)
}

fn glyph(picture: Picture, x: Int, y: Int) -> List<Stroke> {
  claim every stroke in result { stroke.ends_by(x + 4 * cell, y + numeral_height) }

  var strokes = List<Stroke>()
  for at, symbol in picture.bytes {
    if symbol != '#' { continue }
    strokes.push(Stroke { x: x + at % 4 * cell, y: y + at / 4 * cell, width: cell, height: cell })
  }

  strokes
}
