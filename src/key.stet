// The strip below a day's picture, which says what its colors mean.
import ./calendar { Date }
import ./camera { Side }
import ./day { Change }
import ./font
import ./picture
import ./png { Rgb }

// In pixels. A narrower picture has no room for the words.
const min_width = 640

// The layout is in the font's dots. It has a title, three headings and four lines below them, and
// one more for the new building.
const margin = 6
const line_pitch = 11
const column_pitch = 112
const swatch_width = 11

const paper: Rgb = [255, 255, 255]
const ink: Rgb = [30, 30, 30]

const amounts: [Str; 4] = ["UNDER 1 HOUR", "UNDER 2 HOURS", "UNDER 3 HOURS", "3 HOURS OR MORE"]

// Returns the rows to add below the view, which are none if it's too narrow.
pub fn paint(date: Date, width: Side, marks_new: Bool = false) -> List<Rgb> {
  if width < min_width { return [] }

  // The dots grow with the width, so that the words can still be read when it's fitted to a screen.
  dot_size = max(width / 400, 2)
  last_line = if marks_new { 6 } else { 5 }
  height = 2 * margin + last_line * line_pitch + font.height
  var strip = Strip { width, dot_size, pixels: List.filled(width * height * dot_size, paper) }
  strip.write(0, 0, "HOW THE WORK CHANGES THE SUN ON {date}")
  strip.write(0, 1, "LESS SUN BY")
  strip.write(1, 1, "MORE SUN BY")
  for hours, amount in amounts {
    strip.explain(0, 2 + hours, picture.swatch(:less(hours)), amount)
    strip.explain(1, 2 + hours, picture.swatch(:more(hours)), amount)
  }

  strip.write(2, 1, "NO CHANGE")
  strip.explain(2, 2, picture.swatch(:same_sun), "SAME SUN")
  strip.explain(2, 3, picture.swatch(:no_sun), "NO SUN")
  strip.explain(2, 5, picture.sky_swatch(), "SKY")
  if marks_new { strip.explain(2, 6, picture.building_green, "NEW BUILDING") }
  strip.pixels
}

type Strip { width: Side, dot_size: Int, pixels: List<Rgb> }

fn corner_of(column: Int, line: Int) -> (Int, Int) {
  (margin + column * column_pitch, margin + line * line_pitch)
}

fn Strip.write(edit self, column: Int, line: Int, words: Str, indent: Int = 0) {
  (left, top) = corner_of(column, line)
  font.each_dot(words, (x, y) => @fill(left + indent + x, top + y, 1, 1, ink))
}

// The swatch has a border, since the pale ones would be lost on the paper.
fn Strip.explain(edit self, column: Int, line: Int, color: Rgb, words: Str) {
  (left, top) = corner_of(column, line)
  @fill(left, top - 1, swatch_width, font.height + 2, ink)
  @fill(left + 1, top, swatch_width - 2, font.height, color)
  @write(column, line, words, indent: swatch_width + 3)
}

fn Strip.fill(edit self, left: Int, top: Int, columns: Int, rows: Int, color: Rgb) {
  require @dot_size > 0, left + columns <= @width / @dot_size

  for y in top * @dot_size..(top + rows) * @dot_size {
    for x in left * @dot_size..(left + columns) * @dot_size { @pixels[y * @width + x] = color }
  }
}
