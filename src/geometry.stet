// Points and directions, in meters. x is east, y is north and z is up.
import vectors { Vec3, vec3 }

pub type Vector = Vec3<F64>

pub const up: Vector = vec3(0.0, 0.0, 1.0)

// This allows any map grid on Earth. Within it, an F64 is far more exact than the finest texel.
pub const max_coordinate = 1e8

// Two files can round the same surface to places that are this far apart.
pub const file_tolerance = 0.02

pub fn parse_coordinate(text: [u8]) -> F64? {
  number = try text.to_float()
  if number.abs() <= max_coordinate { number } else { none }
}

// Reads a point that's written as X,Y,Z.
pub fn parse_point(text: Str) -> Vector? {
  [x, y, z] = text.split(',').list() else return none
  vec3(try parse_coordinate(x), try parse_coordinate(y), try parse_coordinate(z))
}

// Three axes at right angles, for someone at `origin` who looks along `forward`.
pub data Frame { origin: Vector, right: Vector, down: Vector, forward: Vector }

// `forward` has to have a length of 1. Looking straight up or down, east is on the right.
pub fn Frame.looking(origin: Vector, forward: Vector) -> Frame {
  right = forward.cross(up).normalize() else vec3(1.0, 0.0, 0.0)
  Frame { origin, right, down: forward.cross(right), forward }
}

pub inline fn Frame.local_direction(self, direction: Vector) -> Vector {
  vec3(direction.dot(@right), direction.dot(@down), direction.dot(@forward))
}

pub inline fn Frame.local_point(self, point: Vector) -> Vector { @local_direction(point - @origin) }

pub inline fn Frame.world_direction(self, local: Vector) -> Vector {
  @right * local.x + @down * local.y + @forward * local.z
}
