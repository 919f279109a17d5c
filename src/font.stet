// Capitals and digits of 5 by 7 dots, for the words in a picture.

pub const height = 7

// From one letter to the next, with a column of space between them.
pub const pitch = 6

// Each block has a line of letters, and then their dots.
const sheet = """
  A     B     C     D     E     F     G     H     I     J     K     L     M
  .###. ####. .###. ####. ##### ##### .###. #...# .###. ..### #...# #.... #...#
  #...# #...# #...# #...# #.... #.... #...# #...# ..#.. ...#. #..#. #.... ##.##
  #...# #...# #.... #...# #.... #.... #.... #...# ..#.. ...#. #.#.. #.... #.#.#
  ##### ####. #.... #...# ####. ####. #.### ##### ..#.. ...#. ##... #.... #.#.#
  #...# #...# #.... #...# #.... #.... #...# #...# ..#.. ...#. #.#.. #.... #...#
  #...# #...# #...# #...# #.... #.... #...# #...# ..#.. #..#. #..#. #.... #...#
  #...# ####. .###. ####. ##### #.... .#### #...# .###. .##.. #...# ##### #...#
  N     O     P     Q     R     S     T     U     V     W     X     Y     Z
  #...# .###. ####. .###. ####. .#### ##### #...# #...# #...# #...# #...# #####
  #...# #...# #...# #...# #...# #.... ..#.. #...# #...# #...# #...# #...# ....#
  ##..# #...# #...# #...# #...# #.... ..#.. #...# #...# #...# .#.#. .#.#. ...#.
  #.#.# #...# ####. #...# ####. .###. ..#.. #...# #...# #.#.# ..#.. ..#.. ..#..
  #..## #...# #.... #.#.# #.#.. ....# ..#.. #...# #...# #.#.# .#.#. ..#.. .#...
  #...# #...# #.... #..#. #..#. ....# ..#.. #...# .#.#. #.#.# #...# ..#.. #....
  #...# .###. #.... .##.# #...# ####. ..#.. .###. ..#.. .#.#. #...# ..#.. #####
  0     1     2     3     4     5     6     7     8     9     -
  .###. ..#.. .###. .###. ...#. ##### ..##. ##### .###. .###. .....
  #...# .##.. #...# #...# ..##. #.... .#... ....# #...# #...# .....
  #..## ..#.. ....# ....# .#.#. ####. #.... ...#. #...# #...# .....
  #.#.# ..#.. ...#. ..##. #..#. ....# ####. ..#.. .###. .#### .###.
  ##..# ..#.. ..#.. ....# ##### ....# #...# .#... #...# ....# .....
  #...# ..#.. .#... #...# ...#. #...# #...# .#... #...# ...#. .....
  .###. .###. ##### .###. ...#. .###. .###. .#... .###. .##.. .....
  """

// Visits each dot of a line of text, as x and y from its top left corner.
pub fn each_dot(text: Str, visit: fn(Int, Int)) {
  for i, letter in text.bytes {
    if letter == ' ' { continue }
    for y, row in glyph(letter) {
      for x, dot in row.bytes {
        if dot == '#' { visit(i * pitch + x, y) }
      }
    }
  }
}

fn glyph(letter: u8) -> List<Text> {
  for block in sheet.lines().chunks(1 + height) {
    left = block[0].bytes.find(letter) else continue
    return block[1..].map(row => "{row[left..left + pitch - 1]}")
  }

  panic("the font has every letter that's written")
}
