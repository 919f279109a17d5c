// Names a picture's colors for the tests, as someone who looks at it would.
import ./png { Rgb }

// Pink and yellow are a day's palest red and gold. Gray is a key's ink or paper, or an outline.
pub type ColorName = red | pink | gold | yellow | green | cream | slate | sky_blue | gray

// This goes by hue, since walls and outlines are darkened. A color that's in doubt fails the test,
// so a picture with no green has nothing that's faintly green either.
pub fn name_of(color: Rgb) -> ColorName {
  (red, green, blue) = (Int(color[0]), Int(color[1]), Int(color[2]))
  if red > 2 * blue and blue >= green { return :red }
  if red > green + 50 and red > blue >= green { return :pink }
  if red > green > 2 * blue { return :gold }
  if red > green > blue + 80 { return :yellow }
  if green > 2 * red and green > 2 * blue { return :green }
  if red > green > blue and 5 * blue > 4 * red { return :cream }
  if red == green == blue { return :gray }
  if not (red < green < blue) { panic("{red},{green},{blue} has no name") }
  if blue > 200 { :sky_blue } else { :slate }
}

pub fn ColorName.shows_less_sun(self) -> Bool { self is :red | :pink }
pub fn ColorName.shows_more_sun(self) -> Bool { self is :gold | :yellow }
pub fn ColorName.shows_change(self) -> Bool { @shows_less_sun() or @shows_more_sun() }
