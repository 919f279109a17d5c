import random
import ./camera { Camera }
import ./geometry { up }
import ./tracer { jitter, mesh_of_panels, random_panels }

// What someone would call a color, by its hue, since walls and outlines are darkened.
fn name_of(color: Rgb) -> Str {
  (red, green, blue) = (Int(color[0]), Int(color[1]), Int(color[2]))
  if red > 2 * green and red > 2 * blue { return "red" }
  if red > green > 2 * blue { return "gold" }
  if red > green > blue and 5 * blue > 4 * red { return "cream" }
  if red < green < blue {
    return if blue > 200 { "sky blue" } else { "slate" }
  }

  "something else"
}

// This is the key that README.md gives.
table name_for(exposure: Exposure) -> Str {
  :always_lit    => "cream"
  :always_shaded => "slate"
  :newly_shaded  => "red"
  :newly_lit     => "gold"
}

test "each pixel has its own answer's color, whichever way its surface faces" (seed: u32) {
  var rng = random.new(seed)
  scene = mesh_of_panels(random_panels(edit rng, up, 9.0, 6))
  camera = Camera.aimed(jitter(edit rng) * 9.0, up, 120.0, 15, 11) else panic("they're apart")
  view = View(camera, scene)
  sun = Sun { azimuth: 360.0 * rng.float(), altitude: 1.0 + 89.0 * rng.float() }
  exposures = List.filled_by(view.pixel_count(), _ => Exposure.all[rng.below(4)])
  for i, color in paint(view, sun, exposures) {
    expect name_of(color)
      == if view.surface(i) is none { "sky blue" } else { name_for(exposures[i]) }
  }
}
