// Tells the street from a roof: it's nearly level, and leads down to the ground with no step.
import parallel
import ./geometry { file_tolerance }
import ./mesh { Mesh }
import ./shape { Shape, area_vector }
import ./spreading

// This is gentler than a ramp, so that one doesn't make a street of the deck that it leads to.
const steepest = 1.0 / 15.0

// Says which of a scene's triangles are street, when the ground is at the height `level`.
pub fn find(scene: Mesh, level: F64) -> List<Bool> {
  is_open = parallel.filled_by(scene.triangles.size, i => is_gentle(scene.shape(i)))
  var is_street = parallel.filled_by(scene.triangles.size, i => {
    is_open[i] and scene.shape(i).any(corner => corner.z <= level + file_tolerance)
  })

  spreading.across_corners(scene, edit is_street, is_open, (_, _) => true)
  is_street
}

// Rounding can tilt a sliver any way, so the tolerance is allowed across it and along each edge.
fn is_gentle(shape: Shape) -> Bool {
  [a, b, c] = shape
  (edges, area) = ([b - a, c - b, a - c], area_vector(shape))
  edges.all(edge => edge.z.abs() <= steepest * edge.xy().length() + file_tolerance)
    and edges.any(
      edge => area.xy().length() <= steepest * area.z.abs() + file_tolerance * edge.length()
    )
}
