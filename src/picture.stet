// Colors the street view. What doesn't change is in muted colors, so that what does stands out.
import parallel
import vectors { vec3 }
import ./exposure { Exposure }
import ./geometry { Vector }
import ./png { Rgb }
import ./shadow { Surface }
import ./sun { Sun }
import ./view { View }

table color_of(exposure: Exposure) -> Vector {
  :always_lit    => vec3(246.0, 238.0, 222.0)
  :always_shaded => vec3(128.0, 139.0, 160.0)
  :newly_shaded  => vec3(205.0, 52.0, 72.0)
  :newly_lit     => vec3(255.0, 208.0, 30.0)
}

const horizon: Vector = vec3(222.0, 233.0, 242.0)
const zenith: Vector = vec3(112.0, 164.0, 222.0)

// `exposures` has an item for each of the view's pixels.
pub fn paint(view: View, sun: Sun, exposures: [Exposure]) -> List<Rgb> {
  require exposures.size == view.pixel_count()

  width = view.camera.width
  toward_sun = sun.direction()
  parallel.filled_by(exposures.size, i => {
    surface = view.surface(i) else return to_rgb(sky(view.camera.ray(i % width, i / width)))
    is_outline = (i % width > 0 and is_break(surface, view.surface(i - 1)))
      or (i >= width and is_break(surface, view.surface(i - width)))
    ink = if is_outline { 0.72 } else { 1.0 }
    to_rgb(color_of(exposures[i]) * (ink * brightness(surface.normal, toward_sun)))
  })
}

// Lets walls that face different ways be told apart, even when all of them are in the shade.
fn brightness(normal: Vector, toward_sun: Vector) -> F64 {
  0.86 + 0.08 * normal.dot(toward_sun) + 0.06 * normal.z
}

fn sky(ray: Vector) -> Vector { horizon.mix(zenith, max(ray.z / ray.length(), 0.0).sqrt()) }

// Whether there's a corner, or a step of over 5 cm, between a pixel and the one beside it.
fn is_break(surface: Surface, beside: Surface?) -> Bool {
  other = beside else return true
  surface.normal.dot(other.normal) < 0.9
    or (other.point - surface.point).dot(surface.normal).abs() > 0.05
}

fn to_rgb(color: Vector) -> Rgb {
  [
    u8(color.x.to_int_clamped(0, 255)),
    u8(color.y.to_int_clamped(0, 255)),
    u8(color.z.to_int_clamped(0, 255)),
  ]
}
