import time
import ./day { Minutes }

const leap_day: Date = time.Date { year: 2028, month: 2, day: 29 }

// The size of the dots is given, so that the strip can be read back.
fn strip_of(date: Date, width: Side, dot_size: Int) -> Strip {
  Strip { width, dot_size, pixels: paint(date, width) }
}

fn Strip.at(self, x: Int, y: Int) -> Rgb { @pixels[(y * @width + x) * @dot_size] }

// Each place where the words are written whole, with blank paper between their dots.
fn Strip.find(self, words: Str) -> List<(Int, Int)> {
  size = words.size * font.pitch
  var dots = List.filled(size * font.height, paper), places = List<(Int, Int)>()
  font.each_dot(words, (x, y) => { dots[y * size + x] = ink })
  for left in 0..=@width / @dot_size - size {
    for top in 0..=@pixels.size / @width / @dot_size - font.height {
      if every i in 0..dots.size { @at(left + i % size, top + i / size) == dots[i] } {
        places.push((left, top))
      }
    }
  }

  places
}

// The colors just before the words, from left to right.
fn Strip.colors_for(self, words: Str) -> List<Rgb> {
  @find(words).map(((x, y)) => @at(x - 8, y + 3))
}

fn color_for(before: u16, after: u16) -> Rgb { picture.swatch(Minutes { before, after }.change()) }

test "the key gives the date, and each color beside what it means" {
  (width, dot_size) = each((640, 2), (1199, 2), (1200, 3), (1600, 4), (8192, 20))
  strip = strip_of(leap_day, width, dot_size)
  expect strip.find("2028-02-29").size == 1
  expect strip.colors_for("SAME SUN") == [color_for(90, 90)]
  expect strip.colors_for("NO SUN") == [color_for(0, 0)]
  (less, more) = (strip.find("LESS SUN")[0], strip.find("MORE SUN")[0])
  for (words, minutes) in [
    ("UNDER 1 HOUR", u16(59)),
    ("UNDER 2 HOURS", u16(119)),
    ("UNDER 3 HOURS", u16(179)),
    ("3 HOURS OR MORE", u16(180)),
  ] {
    expect strip.colors_for(words) == [color_for(minutes, 0), color_for(0, minutes)]
    places = strip.find(words)
    expect less.0 < places[0].0 < more.0 < places[1].0
  }
}

test "the key is whole rows from a width of 640 up, and is left off below that" (date: Date) {
  marks_new = each(false, true)
  expect paint(date, each(1, 639), marks_new).is_empty()
  for width in [640, 641, 1199, 1200] {
    size = paint(date, width, marks_new).size
    expect size > 0 and size % width == 0
  }
}

test "marking adds a line for the new building, and leaves the rest of the key as it was" {
  (width, dot_size) = each((640, 2), (1200, 3), (8192, 20))
  plain = strip_of(leap_day, width, dot_size)
  marked = Strip { width, dot_size, pixels: paint(leap_day, width, marks_new: true) }
  expect marked.colors_for("NEW BUILDING") == [picture.building_green]
  expect plain.find("NEW BUILDING").is_empty() and not plain.pixels.has(picture.building_green)
  expect every i, color in plain.pixels { color == paper or marked.pixels[i] == color }
}
