// The small numerals that the head prints beside a ruler's ticks, and the captions on a staircase.
import ./area { Position, max_extent }
import ./stroke { Stroke }

pub type Numeral = Int where -9 <= it <= 9

// A glyph is three cells wide and five high, and a cell is this many dots each way.
const cell = 2

pub const numeral_height = 5 * cell
pub const widest_numeral = 7 * cell

// Five lines of three cells, with spaces between them.
type Picture = Text where it.size == 19

const minus: Picture = "... ... ### ... ..."

const digits: List<Picture> = [
  "### #.# #.# #.# ###",
  ".#. ##. .#. .#. ###",
  "### ..# ### #.. ###",
  "### ..# ### ..# ###",
  "#.# #.# ### ..# ..#",
  "### #.. ### ..# ###",
  "### #.. ### #.# ###",
  "### ..# ..# ..# ..#",
  "### #.# ### #.# ###",
  "### #.# ### ..# ###",
]

pub fn numeral_width(number: Numeral) -> Int {
  if number < 0 { widest_numeral } else { 3 * cell }
}

// The strokes of a number whose top left corner is at (x, y).
pub fn numeral(number: Numeral, x: Int, y: Int) -> List<Stroke> {
  claim every stroke in result {
    stroke.ends_by(x + numeral_width(number) + cell, y + numeral_height)
  }

  if number >= 0 { return glyph(digits[number], x, y) }
  glyph(minus, x, y) + glyph(digits[-number], x + 4 * cell, y)
}

fn glyph(picture: Picture, x: Int, y: Int) -> List<Stroke> {
  claim every stroke in result { stroke.ends_by(x + 4 * cell, y + numeral_height) }

  var strokes = List<Stroke>()
  for at, symbol in picture.bytes {
    if symbol != '#' { continue }
    strokes.push(Stroke { x: x + at % 4 * cell, y: y + at / 4 * cell, width: cell, height: cell })
  }

  strokes
}

// A letter may be four or five cells wide, since in three an M looks like an N, and an O like a 0.
type Shape = Text where it.size is 19 | 24 | 29

// The digits, and the letters of the inks' codes.
fn has_shape(symbol: u8) -> Bool {
  symbol is '0'..='9' | 'C' | 'G' | 'K' | 'L' | 'M' | 'N' | 'O' | 'R' | 'V' | 'Y'
}

fn shape_of(symbol: u8) -> Shape {
  proved require has_shape(symbol)

  match symbol {
    'C' => ".### #... #... #... .###"
    'G' => ".#### #.... #..## #...# .###."
    'K' => "#..# #.#. ##.. #.#. #..#"
    'L' => "#.. #.. #.. #.. ###"
    'M' => "#...# ##.## #.#.# #...# #...#"
    'N' => "#..# ##.# #.## #..# #..#"
    'O' => ".##. #..# #..# #..# .##."
    'R' => "###. #..# ###. #.#. #..#"
    'V' => "#...# #...# #...# .#.#. ..#.."
    'Y' => "#...# .#.#. ..#.. ..#.. ..#.."
    else => digits[symbol - '0']
  }
}

// A symbol's width in cells, with the bare one after it.
fn cells_for(symbol: u8) -> Int {
  proved require has_shape(symbol)
  claim 4 <= result <= 6

  (shape_of(symbol).size + 1) / 5
}

pub type Caption = Text where it.size >= 1 and every symbol in it.bytes { has_shape(symbol) }

pub fn caption_width(text: Caption) -> Int {
  // The proof of `caption` needs the sum spelled out.
  claim result == (text.bytes.sum(cells_for) - 1) * cell
  claim 3 * cell <= result <= 6 * cell * text.size

  (text.bytes.sum(cells_for) - 1) * cell
}

// The strokes of a caption whose top left corner is at (x, y).
pub fn caption(text: Caption, x: Position, y: Position) -> List<Stroke> {
  require x + caption_width(text) <= max_extent
  spec right = x + caption_width(text)
  claim every stroke in result {
    x <= stroke.x and y <= stroke.y and stroke.ends_by(right, y + numeral_height)
  }

  var strokes = List<Stroke>(), left = x
  for at, symbol in text.bytes {
    invariant left == x + text.bytes[..at].sum(cells_for) * cell

    strokes.append(symbol_strokes(symbol, left, y))
    left += cells_for(symbol) * cell
  }

  strokes
}

// A page can have thousands of these, so cells that are side by side share a stroke.
fn symbol_strokes(symbol: u8, x: Position, y: Position) -> List<Stroke> {
  proved require has_shape(symbol)
  spec right = x + (cells_for(symbol) - 1) * cell
  claim every stroke in result {
    x <= stroke.x and y <= stroke.y and stroke.ends_by(right, y + numeral_height)
  }

  (shape, cells) = (shape_of(symbol), cells_for(symbol))
  var strokes = List<Stroke>()
  for line in 0..5 {
    var start = 0
    for column in 0..cells {
      if column < cells - 1 and shape[line * cells + column] == '#' { continue }
      width = (column - start) * cell
      if width > 0 {
        strokes.push(Stroke { x: x + start * cell, y: y + line * cell, width, height: cell })
      }

      start = column + 1
    }
  }

  strokes
}
