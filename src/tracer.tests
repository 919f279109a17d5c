// Says what light a point has to get, by exact rays among flat panels at any angle. It's written
// from README.md, and shares no arithmetic with the maps, so that its tolerance isn't theirs.
import random { Rng }
import vectors { vec3 }
import ./geometry { Vector }
import ./mesh { Mesh }
import ./shadow { Surface }
import ./sun { Sun }

// The bound that README.md and NOTES.md state: this many texels, and along the light, this share of
// the distance from the viewer as well.
const bound = 1.5
const rounding = 2e-6

// Where a scene is: near the origin, on a map grid, or near the largest coordinates.
pub table Site | center: Vector {
  origin       | vec3(0.0, 0.0, 0.0)
  map_grid     | vec3(274e3, 2110e3, 14.0)
  worlds_end   | vec3(-8e7, 8e7, -8e7)
}

// A parallelogram.
pub data Panel { corner: Vector, along: Vector, across: Vector }

pub fn Panel.at(self, u: F64, v: F64) -> Vector { @corner + @along * u + @across * v }
pub fn Panel.normal(self) -> Vector { @along.cross(@across).normalize_or_zero() }

pub fn Panel.corners(self) -> [Vector; 4] {
  [@at(0.0, 0.0), @at(1.0, 0.0), @at(1.0, 1.0), @at(0.0, 1.0)]
}

// Each coordinate is between -1 and 1.
pub fn jitter(edit rng: Rng) -> Vector { vec3(rng.float(), rng.float(), rng.float()) * 2.0 - 1.0 }

pub fn random_panels(edit rng: Rng, center: Vector, reach: F64, count: Size) -> List<Panel> {
  List.filled_by(count, _ => {
    (along, across) = (jitter(edit rng) * reach, jitter(edit rng) * reach)
    Panel { corner: center + jitter(edit rng) * reach - (along + across) * 0.5, along, across }
  })
}

pub fn mesh_of_panels(panels: [Panel]) -> Mesh {
  var mesh = Mesh {}
  for panel in panels {
    first = u32(mesh.vertices.size)
    mesh.vertices.extend(panel.corners())
    mesh.triangles.extend([[first, first + 1, first + 2], [first, first + 2, first + 3]])
  }

  mesh
}

// The first surface that a ray meets, on the side that it comes from. What's less than `near` times
// `direction` away is passed over.
pub fn first_hit(panels: [Panel], from: Vector, direction: Vector, near: F64) -> Surface? {
  var nearest = F64.infinity(), hit: Surface? = none
  for panel in panels {
    area = panel.along.cross(panel.across)
    steps = (panel.corner - from).dot(area) / direction.dot(area)
    offset = from - panel.corner + direction * steps
    u = offset.cross(panel.across).dot(area) / area.length_squared()
    v = panel.along.cross(offset).dot(area) / area.length_squared()
    if near <= steps < nearest and 0.0 <= u <= 1.0 and 0.0 <= v <= 1.0 {
      nearest = steps
      hit = Surface { point: panel.at(u, v), normal: panel.normal() * -direction.dot(area).sign() }
    }
  }

  hit
}

pub type Tracer { pub readonly toward_sun: Vector, level_axis: Vector, viewer: Vector, size: Int }

pub fn Tracer.new(sun: Sun, viewer: Vector, size: Int) -> Tracer {
  (azimuth, altitude) = (sun.azimuth.to_radians(), sun.altitude.to_radians())
  heading = vec3(azimuth.sin(), azimuth.cos(), 0.0)
  toward_sun = heading * altitude.cos() + vec3(0.0, 0.0, altitude.sin())
  Tracer { toward_sun, level_axis: vec3(heading.y, -heading.x, 0.0), viewer, size }
}

// x and y are across the light, and z is toward the sun.
fn Tracer.as_seen(self, offset: Vector) -> Vector {
  rising_axis = @level_axis.cross(@toward_sun)
  vec3(offset.dot(@level_axis), offset.dot(rising_axis), offset.dot(@toward_sun))
}

// The texel width of the finest map that covers the point with `room` texels to spare.
pub fn Tracer.texel_at(self, point: Vector, room: F64 = 1.0) -> F64 {
  distance = @as_seen(point - @viewer).xy().max_abs_component()
  var width = 16.0
  while distance + room * width / F64(@size) >= width / 2.0 { width *= 2.0 }
  width / F64(@size)
}

// How far along the light an answer may be off.
pub fn Tracer.depth_bound_at(self, point: Vector) -> F64 {
  bound * @texel_at(point) + rounding * (point - @viewer).dot(@toward_sun).abs()
}

// Returns none if points within the bound may differ, so that either answer is allowed.
pub fn Tracer.is_lit(self, panels: [Panel], surface: Surface) -> Bool? {
  facing = surface.normal.dot(@toward_sun)
  if facing < 1e-6 {
    return if facing < 0.0 { false } else { none }
  }

  radius = bound * @texel_at(surface.point)
  depth = @depth_bound_at(surface.point)
  var is_in_doubt = false
  for panel in panels {
    // The bound is no excuse for being shaded by the surface itself, or by what's behind it.
    offsets = panel.corners().map(corner => corner - surface.point)
    if offsets.all(offset => offset.dot(surface.normal) < 1e-6) { continue }

    corners = offsets.map(offset => @as_seen(offset))
    normal = @as_seen(panel.normal())
    var inside_by = F64.infinity()
    for i, corner in corners {
      edge = (corners[(i + 1) % 4] - corner).xy()
      turn = (corners[(i + 2) % 4] - corner).xy().cross(edge).sign()
      inside_by = min(inside_by, edge.cross(corner.xy()) * turn / edge.length())
    }

    // The rays within the radius meet the panel's plane within `spread` of `height`.
    height = corners[0].dot(normal) / normal.z
    spread = radius * normal.xy().length() / normal.z.abs()
    if inside_by > radius and height - spread > depth { return false }
    is_clear = inside_by < -radius or height + spread < -depth
    if not is_clear { is_in_doubt = true }
  }

  if is_in_doubt { none } else { true }
}

// The texels are 25 cm, so the bound is 37.5 cm.
test "the tracer is in doubt only within the bound" {
  tracer = Tracer(Sun { azimuth: 0.0, altitude: 90.0 }, vec3(0.0, 0.0, 0.0), 64)
  roof = Panel {
    corner: vec3(0.0, -4.0, 3.0),
    along: vec3(4.0, 0.0, 0.0),
    across: vec3(0.0, 8.0, 0.0),
  }

  cases: List<(F64, F64, Bool?)> = [
    (-0.38, 0.0, true),
    (-0.37, 0.0, none),
    (0.37, 0.0, none),
    (0.38, 0.0, false),
    (2.0, 2.62, false),
    (2.0, 2.63, none),
    (2.0, 3.0, true),
  ]

  for (x, z, expected) in cases {
    expect tracer.is_lit([roof], Surface { point: vec3(x, 0.0, z), normal: vec3(0.0, 0.0, 1.0) })
      == expected
  }
}
