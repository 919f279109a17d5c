// Colors the street view. What doesn't change is in muted colors, so that what does stands out.
import parallel
import vectors { vec3 }
import ./day { Change, Minutes }
import ./exposure { Exposure }
import ./geometry { Vector }
import ./png { Rgb }
import ./shadow { Surface }
import ./sun { Sun }
import ./view { View }

table color_of(exposure: Exposure) -> Vector {
  :always_lit    => vec3(246.0, 238.0, 222.0)
  :always_shaded => vec3(128.0, 139.0, 160.0)
  :newly_shaded  => vec3(205.0, 52.0, 72.0)
  :newly_lit     => vec3(255.0, 208.0, 30.0)
}

// From pale to deep.
const reds: [Vector; 4] = [
  vec3(252.0, 184.0, 184.0),
  vec3(240.0, 112.0, 116.0),
  vec3(200.0, 40.0, 60.0),
  vec3(120.0, 12.0, 36.0),
]

const golds: [Vector; 4] = [
  vec3(255.0, 240.0, 140.0),
  vec3(255.0, 208.0, 30.0),
  vec3(216.0, 160.0, 0.0),
  vec3(168.0, 118.0, 0.0),
]

table color_of_change(change: Change) -> Vector {
  :same_sun    => color_of(:always_lit)
  :no_sun      => color_of(:always_shaded)
  :less(hours) => reds[hours]
  :more(hours) => golds[hours]
}

pub const building_green: Rgb = [40, 170, 84]
const building_outline: Rgb = [10, 90, 36]

const horizon: Vector = vec3(222.0, 233.0, 242.0)
const zenith: Vector = vec3(112.0, 164.0, 222.0)

// `exposures` has an item for each of the view's pixels.
pub fn paint(view: View, sun: Sun, exposures: [Exposure]) -> List<Rgb> {
  require exposures.size == view.pixel_count()

  width = view.camera.width
  toward_sun = sun.direction()
  parallel.filled_by(exposures.size, i => {
    surface = view.surface(i) else return to_rgb(sky(view.camera.ray(i % width, i / width)))
    ink = if is_outline(view, i, surface) { 0.72 } else { 1.0 }
    to_rgb(color_of(exposures[i]) * (ink * brightness(surface.normal, toward_sun)))
  })
}

// `minutes` has an item for each of the view's pixels. A darkened shade could pass for a deeper
// one, so walls aren't dimmed by the way that they face.
pub fn paint_day(view: View, minutes: [Minutes]) -> List<Rgb> {
  require minutes.size == view.pixel_count()

  width = view.camera.width
  parallel.filled_by(minutes.size, i => {
    surface = view.surface(i) else return to_rgb(sky(view.camera.ray(i % width, i / width)))
    change = minutes[i].change()
    ink = if is_outline(view, i, surface) { outline_ink(change) } else { 1.0 }
    to_rgb(color_of_change(change) * ink)
  })
}

// A darkened shade could pass for a deeper one. So an outline is faint, unless there's no deeper
// color for it to be taken for. On red, where balconies have to stand out, it's black.
table outline_ink(change: Change) -> F64 {
  :less(_)              => 0.0
  :no_sun or :more(3)   => 0.72
  :same_sun or :more(_) => 0.9
}

// Paints the new building over a sun's picture or a day's. `is_new` says which pixels show it.
pub fn mark_new(view: View, is_new: [Bool], colors: [Rgb]) -> List<Rgb> {
  require is_new.size == view.pixel_count(), colors.size == view.pixel_count()
  claim result.size == colors.size

  // Each of the new building's pixels is green, whatever its light, and no other pixel changes.
  claim every i, color in result {
    if is_new[i] { looks_green(color) } else { color == colors[i] }
  }

  parallel.filled_by(colors.size, i => {
    if not is_new[i] { return colors[i] }
    is_edge = view.surface(i) is some(surface) and is_outline(view, i, surface)
    if is_edge { building_outline } else { building_green }
  })
}

spec fn looks_green(color: Rgb) -> Bool { color[1] > 2 * color[0] and color[1] > 2 * color[2] }

// The colors that a day's key shows.
pub fn swatch(change: Change) -> Rgb { to_rgb(color_of_change(change)) }
pub fn sky_swatch() -> Rgb { to_rgb(horizon.mix(zenith, 0.5)) }

// Lets walls that face different ways be told apart, even when all of them are in the shade.
fn brightness(normal: Vector, toward_sun: Vector) -> F64 {
  0.86 + 0.08 * normal.dot(toward_sun) + 0.06 * normal.z
}

fn sky(ray: Vector) -> Vector { horizon.mix(zenith, max(ray.z / ray.length(), 0.0).sqrt()) }

// `surface` is what's seen at pixel `i`.
inline fn is_outline(view: View, i: Int, surface: Surface) -> Bool {
  width = view.camera.width
  (i % width > 0 and is_break(surface, view.surface(i - 1)))
    or (i >= width and is_break(surface, view.surface(i - width)))
}

// Whether there's a corner, or a step of over 5 cm, between a pixel and the one beside it.
fn is_break(surface: Surface, beside: Surface?) -> Bool {
  other = beside else return true
  surface.normal.dot(other.normal) < 0.9
    or (other.point - surface.point).dot(surface.normal).abs() > 0.05
}

fn to_rgb(color: Vector) -> Rgb {
  [
    u8(color.x.to_int_clamped(0, 255)),
    u8(color.y.to_int_clamped(0, 255)),
    u8(color.z.to_int_clamped(0, 255)),
  ]
}
