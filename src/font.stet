// The counter's characters, each five cells wide and seven high.

pub const width = 5
pub const height = 7

pub type Glyph = Int where 0 <= it <= 10  // A digit, or the colon.
pub const colon: Glyph = 10

const drawing: List<Text> = [
  ".###. ..#.. .###. .###. ...#. ##### .###. ##### .###. .###. .....",
  "#...# .##.. #...# #...# ..##. #.... #.... ....# #...# #...# ..#..",
  "#...# ..#.. ....# ....# .#.#. ####. #.... ...#. #...# #...# ..#..",
  "#...# ..#.. ...#. ..##. #..#. ....# ####. ..#.. .###. .#### .....",
  "#...# ..#.. ..#.. ....# ##### ....# #...# .#... #...# ....# ..#..",
  "#...# ..#.. .#... #...# ...#. #...# #...# .#... #...# ....# ..#..",
  ".###. .###. ##### .###. ...#. .###. .###. .#... .###. .###. .....",
]

pub fn is_lit(glyph: Glyph, column: Int, row: Int) -> Bool {
  require 0 <= column < width, 0 <= row < height

  drawing[row][glyph * (width + 1) + column] == '#'
}

pub fn digits(number: Size) -> List<Glyph> { "{number}".bytes.map(digit => Glyph(digit - '0')) }
