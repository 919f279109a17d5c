// Keys for points and triangles, so that those which are exactly the same can be matched.
import ./geometry { Vector }
import ./mesh { Mesh, Triangle, corners_of }
import ./shape { Shape }

// A point's coordinates as bits, since a float can't be a key.
pub type Spot = (u64, u64, u64)

// Adding zero turns -0 into 0.
pub fn spot_of(point: Vector) -> Spot {
  ((point.x + 0.0).bits(), (point.y + 0.0).bits(), (point.z + 0.0).bits())
}

pub inline fn spots_of(shape: Shape) -> [Spot; 3] {
  [spot_of(shape[0]), spot_of(shape[1]), spot_of(shape[2])]
}

// This is the same however a file numbers or orders a triangle's corners.
pub fn key_of(triangle: Triangle, mesh: Mesh) -> [Spot; 3] {
  var spots = spots_of(corners_of(triangle, mesh.vertices))
  spots.sort()
  spots
}
