// The font in which the head prints a staircase's labels and a ruler's numerals.
import ./area { Position, max_extent }
import ./stroke { Stroke }

// A symbol is five cells high, and a cell is this many dots each way.
const cell = 2

pub const caption_height = 5 * cell

// Whether cells that are side by side share a stroke. The dots are the same either way, but each
// line of a stroke is exported as a run, so the top of a 0 is one run of 6 dots or three of 2.
// Labels are joined, since a page can have thousands, and a ruler's numerals aren't. Changing
// either would change the runs of charts that people already have.
pub type Joining = joined | cell_by_cell

// Five lines of cells, with spaces between them. A digit is three cells wide. A letter may be four
// or five, since in three an M looks like an N, and an O like a 0.
type Shape = Text where it.size is 19 | 24 | 29

const digits: List<Shape> = [
  "### #.# #.# #.# ###",
  ".#. ##. .#. .#. ###",
  "### ..# ### #.. ###",
  "### ..# ### ..# ###",
  "#.# #.# ### ..# ..#",
  "### #.. ### ..# ###",
  "### #.. ### #.# ###",
  "### ..# ..# ..# ..#",
  "### #.# ### #.# ###",
  "### #.# ### ..# ###",
]

// The digits, a minus sign, and the letters of the inks' codes.
fn has_shape(symbol: u8) -> Bool {
  symbol is '0'..='9' | '-' | 'C' | 'G' | 'K' | 'L' | 'M' | 'N' | 'O' | 'R' | 'V' | 'Y'
}

fn shape_of(symbol: u8) -> Shape {
  proved require has_shape(symbol)

  match symbol {
    '-' => "... ... ### ... ..."
    'C' => ".### #... #... #... .###"
    'G' => ".#### #.... #..## #...# .###."
    'K' => "#..# #.#. ##.. #.#. #..#"
    'L' => "#.. #.. #.. #.. ###"
    'M' => "#...# ##.## #.#.# #...# #...#"
    'N' => "#..# ##.# #.## #..# #..#"
    'O' => ".##. #..# #..# #..# .##."
    'R' => "###. #..# ###. #.#. #..#"
    'V' => "#...# #...# #...# .#.#. ..#.."
    'Y' => "#...# .#.#. ..#.. ..#.. ..#.."
    else => digits[symbol - '0']
  }
}

// A symbol's width in cells, with the bare one after it.
fn cells_for(symbol: u8) -> Int {
  proved require has_shape(symbol)
  claim 4 <= result <= 6

  (shape_of(symbol).size + 1) / 5
}

pub type Caption = Text where it.size >= 1 and every symbol in it.bytes { has_shape(symbol) }

pub fn caption_width(text: Caption) -> Int {
  // The proof of `caption` needs the sum spelled out.
  claim result == (text.bytes.sum(cells_for) - 1) * cell
  claim 3 * cell <= result <= 6 * cell * text.size

  (text.bytes.sum(cells_for) - 1) * cell
}

// The strokes of a caption whose top left corner is at (x, y).
pub fn caption(text: Caption, x: Position, y: Position, joining: Joining) -> List<Stroke> {
  require x + caption_width(text) <= max_extent
  spec right = x + caption_width(text)
  claim every stroke in result {
    x <= stroke.x and y <= stroke.y and stroke.ends_by(right, y + caption_height)
  }

  var strokes = List<Stroke>(), left = x
  for at, symbol in text.bytes {
    invariant left == x + text.bytes[..at].sum(cells_for) * cell

    strokes.append(symbol_strokes(symbol, left, y, joining))
    left += cells_for(symbol) * cell
  }

  strokes
}

fn symbol_strokes(symbol: u8, x: Position, y: Position, joining: Joining) -> List<Stroke> {
  proved require has_shape(symbol)
  spec right = x + (cells_for(symbol) - 1) * cell
  claim every stroke in result {
    x <= stroke.x and y <= stroke.y and stroke.ends_by(right, y + caption_height)
  }

  (shape, cells) = (shape_of(symbol), cells_for(symbol))
  var strokes = List<Stroke>()
  for line in 0..5 {
    var start = 0
    for end in 1..cells {
      // The stroke ends here, unless the next cell is to join it.
      is_inked = shape[line * cells + end - 1] == '#'
      is_next_inked = end < cells - 1 and shape[line * cells + end] == '#'
      if is_inked and is_next_inked and joining == :joined { continue }
      if is_inked {
        width = (end - start) * cell
        strokes.push(Stroke { x: x + start * cell, y: y + line * cell, width, height: cell })
      }

      start = end
    }
  }

  strokes
}
