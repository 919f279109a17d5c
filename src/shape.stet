// One triangle's own geometry, apart from any mesh.
import ./geometry { Vector, file_tolerance }

// A triangle's corners.
pub type Shape = [Vector; 3]

// This is at right angles to the triangle, and its length is twice the triangle's area.
pub inline fn area_vector(shape: Shape) -> Vector {
  [a, b, c] = shape
  (b - a).cross(c - a)
}

pub inline fn has_area(shape: Shape) -> Bool { area_vector(shape).normalize() is not none }

// This has a length of 1, or of 0 if the triangle has no area.
pub inline fn normal_of(shape: Shape) -> Vector { area_vector(shape).normalize_or_zero() }

pub fn center_of(shape: Shape) -> Vector { (shape[0] + shape[1] + shape[2]) / 3.0 }

// To 8 degrees, since rounding tilts a small face by a few.
pub fn are_parallel(shape: Shape, other: Shape) -> Bool {
  normal_of(shape).dot(normal_of(other)).abs() > 0.99
}

// Whether it's so thin that it may be a line which a file has rounded.
pub fn is_sliver(shape: Shape) -> Bool {
  [a, b, c] = shape
  longest = max((b - a).length(), max((c - b).length(), (a - c).length()))
  area_vector(shape).length() <= file_tolerance * longest
}
