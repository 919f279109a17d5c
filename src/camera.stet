// A pinhole camera: where a triangle falls in the picture, and which way each pixel looks.
import vectors { Vec2, vec2, vec3 }
import ./geometry { Frame, Vector }
import ./raster { Window }
import ./shape { Shape }

// In meters. What's nearer than this in front of the eye is cut away, but it still casts shadows.
const near = 0.01

// Every pixel is held in memory, at about 50 bytes each.
pub type Side = Int where 1 <= it <= 8192, "must be from 1 to 8192"

// In degrees, from the picture's left edge to its right.
pub type FieldOfView = F64 where 1.0 <= it <= 170.0, "must be from 1 to 170"

pub type Camera {
  pub readonly frame: Frame,
  pub readonly width: Side,
  pub readonly height: Side,
  focal_length: F64,  // in pixels
}

// Returns none if the eye is at the target.
pub fn Camera.aimed(
  eye: Vector,
  target: Vector,
  fov: FieldOfView,
  width: Side,
  height: Side,
) -> Camera? {
  frame = Frame.looking(eye, try (target - eye).normalize())
  Camera { frame, width, height, focal_length: F64(width) / 2.0 / (fov.to_radians() / 2.0).tan() }
}

pub fn Camera.window(self) -> Window { Window { left: 0, right: @width, top: 0, bottom: @height } }

// Where the line of sight is in the picture, in pixels.
inline fn Camera.middle(self) -> Vec2<F64> {
  vec2(F64(@width - 1), F64(@height - 1)) * 0.5 - raster.grid_offset
}

// The way through a pixel's center, scaled so that it goes 1 m along the line of sight.
pub inline fn Camera.ray(self, x: Int, y: Int) -> Vector {
  across = F64(x) - @middle().x
  down = F64(y) - @middle().y
  @frame.world_direction(vec3(across, down, 0.0)) * (1.0 / @focal_length) + @frame.forward
}

// Takes a triangle in the camera's frame, and visits the part that's in front of the camera, as up
// to two triangles in pixels. Their z is 1 / depth, since that's what is linear in the picture.
pub inline fn Camera.each_piece(self, corners: Shape, visit: fn(Shape)) {
  var outline = [corners[0]; 4], size = 0
  for i, corner in corners {
    next = corners[(i + 1) % 3]
    if corner.z >= near {
      outline[size] = @project(corner)
      size += 1
    }

    if (corner.z >= near) != (next.z >= near) {
      outline[size] = @project(if corner.z >= near { cut(corner, next) } else { cut(next, corner) })
      size += 1
    }
  }

  for i in 2..size { visit([outline[0], outline[i - 1], outline[i]]) }
}

// The order of the ends is fixed, so that triangles which share the edge get the very same point.
fn cut(kept: Vector, lost: Vector) -> Vector {
  point = kept.mix(lost, (kept.z - near) / (kept.z - lost.z))
  vec3(point.x, point.y, near)
}

inline fn Camera.project(self, local: Vector) -> Vector {
  nearness = 1.0 / local.z
  x = local.x * nearness * @focal_length + @middle().x
  y = local.y * nearness * @focal_length + @middle().y
  vec3(x, y, nearness)
}
