// Finds the new building: the faces that the scene after has, and the scene before doesn't.
import arrays
import ./geometry { Vector }
import ./mesh { Mesh, Triangle, corners_of }

// A point's coordinates as bits, since a float can't be a key.
type Spot = (u64, u64, u64)

// Adding zero turns -0 into 0.
fn spot_of(point: Vector) -> Spot {
  ((point.x + 0.0).bits(), (point.y + 0.0).bits(), (point.z + 0.0).bits())
}

// This is the same however a file numbers or orders a triangle's corners.
fn key_of(triangle: Triangle, mesh: Mesh) -> [Spot; 3] {
  var spots = arrays.map(corners_of(triangle, mesh.vertices), corner => spot_of(corner))
  spots.sort()
  spots
}

// Returns just the new faces of `after`.
pub fn new_faces(before: Mesh, after: Mesh) -> Mesh {
  known = Set.of(before.triangles.map(triangle => key_of(triangle, before)))
  var is_new = after.triangles.map(triangle => not known.has(key_of(triangle, after)))

  // A face is new as a whole, even if an old one was cut into some of the same triangles.
  for polygon in after.polygons {
    edit pieces = is_new[polygon.start..polygon.end]
    if pieces.has(true) { pieces.fill(true) }
  }

  var added = Mesh { vertices: after.vertices }
  for i, triangle in after.triangles {
    if is_new[i] { added.triangles.push(triangle) }
  }

  added
}
