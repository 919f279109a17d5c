import random
import ./camera { camera_at }
import ./colors { ColorName, name_of }
import ./geometry { up }
import ./marking { pixels_showing }
import ./tracer { jitter, mesh_of_panels, random_panels }

// This is the key that README.md gives.
table name_for(exposure: Exposure) -> ColorName {
  :always_lit    => :cream
  :always_shaded => :slate
  :newly_shaded  => :red
  :newly_lit     => :gold
}

test "each pixel has its own answer's color, whichever way its surface faces" (seed: u32) {
  var rng = random.new(seed)
  scene = mesh_of_panels(random_panels(edit rng, up, 9.0, 6))
  camera = camera_at(jitter(edit rng) * 9.0, up, 120.0, 15, 11)
  view = View(camera, scene)
  sun = Sun { azimuth: 360.0 * rng.float(), altitude: 1.0 + 89.0 * rng.float() }
  exposures = List.filled_by(view.pixel_count(), _ => Exposure.all[rng.below(4)])
  for i, color in paint(view, sun, exposures) {
    expect name_of(color)
      == if view.surface(i) is none { :sky_blue } else { name_for(exposures[i]) }
  }
}

// The minutes of a point in each of a day's ten colors: cream, slate, the reds and the golds.
fn one_of_each() -> List<Minutes> {
  differences: List<u16> = [30, 90, 150, 600]
  [Minutes { before: 300, after: 300 }, Minutes {}]
    + differences.map(lost => Minutes { before: 10 + lost, after: 10 })
    + differences.map(gained => Minutes { before: 10, after: 10 + gained })
}

fn swatch_for(minutes: Minutes) -> Rgb { swatch(minutes.change()) }

fn lightness(color: Rgb) -> F64 {
  0.3 * F64(color[0]) + 0.59 * F64(color[1]) + 0.11 * F64(color[2])
}

fn distance(a: Rgb, b: Rgb) -> F64 {
  vec3(F64(a[0]) - F64(b[0]), F64(a[1]) - F64(b[1]), F64(a[2]) - F64(b[2])).length()
}

test "a day's colors are cream, slate, and reds and golds that go from pale to deep" {
  colors = one_of_each().map(minutes => swatch_for(minutes))
  expect name_of(colors[0]) == :cream and name_of(colors[1]) == :slate
  for [red, green, blue] in colors[2..6] {
    expect Int(red) - green > 60 and (Int(green) - blue).abs() < 30
  }

  for [red, green, blue] in colors[6..10] { expect red > green and Int(green) - blue > 90 }
  for i in [2, 3, 4, 6, 7, 8] {
    expect lightness(colors[i]) - lightness(colors[i + 1]) > 30.0
  }

  for i, color in colors {
    expect colors[..i].all(other => distance(color, other) > 60.0)
  }
}

test "a day's pixel has its own shade, whichever way its surface faces" (seed: u32) {
  var rng = random.new(seed)
  scene = mesh_of_panels(random_panels(edit rng, up, 9.0, 6))
  camera = camera_at(jitter(edit rng) * 9.0, up, 120.0, 15, 11)
  view = View(camera, scene)
  kinds = one_of_each()
  minutes = List.filled_by(view.pixel_count(), _ => kinds[rng.below(kinds.size)])
  for i, color in paint_day(view, minutes) {
    surface = view.surface(i) else {
      expect name_of(color) == :sky_blue
      continue
    }

    own = swatch_for(minutes[i])
    if not is_outline(view, i, surface) {
      expect color == own
    } else if minutes[i].after < minutes[i].before {
      // On red, an outline is plain to see, and is far from all that the key has.
      expect lightness(own) - lightness(color) > 45.0
      expect kinds.all(kind => distance(color, swatch_for(kind)) > 120.0)
      expect distance(color, sky_swatch()) > 120.0
    } else {
      expect kinds.min_by(kind => distance(color, swatch_for(kind))) == minutes[i]
    }
  }
}

test "the green and its outline are far from each other, from every shade and from the sky" {
  skies = List.filled_by(11, i => to_rgb(horizon.mix(zenith, F64(i) / 10.0)))
  shades = one_of_each().map(minutes => swatch_for(minutes))
    + Exposure.all.map(exposure => to_rgb(color_of(exposure)))
  for color in skies + shades {
    expect distance(building_green, color) > 110.0 and distance(building_outline, color) > 110.0
  }

  expect lightness(building_green) - lightness(building_outline) > 60.0
}

test "marking turns just the new pixels green, and keeps their outlines" (seed: u32) {
  var rng = random.new(seed)
  panels = random_panels(edit rng, up, 9.0, 6)
  camera = camera_at(jitter(edit rng) * 9.0, up, 120.0, 15, 11)
  view = View(camera, mesh_of_panels(panels))
  is_new = pixels_showing(view.camera, mesh_of_panels(panels), mesh_of_panels(panels[..3]))
  plain = paint_day(view, List.filled(view.pixel_count(), Minutes {}))
  for i, color in mark_new(view, is_new, plain) {
    if is_new[i] {
      expect name_of(color) == :green
      expect (color == building_green) == (plain[i] == swatch(:no_sun))
    } else {
      expect color == plain[i]
    }
  }
}
