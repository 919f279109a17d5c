// A scene's buildings, as triangles. Both sides of a triangle are solid, so its winding is free.
import ./geometry { Vector }
import ./shape { Shape }

// Three positions in a mesh's `vertices`.
pub type Triangle = [u32; 3]

// A face of four or more corners, which was cut into the triangles start..end. One that isn't flat
// may be cut again, so it keeps its corners, in order around it. A flat one keeps none.
pub data Polygon { start: Size, end: Size, corners: List<u32> }

pub fn Polygon.is_warped(self) -> Bool { not @corners.is_empty() }

// A triangle that's in none of the polygons is a face by itself.
pub data Mesh {
  vertices: List<Vector> = [],
  triangles: List<Triangle> = [],
  polygons: List<Polygon> = [],
}

// A triangle's corners, from a mesh's vertices or from a copy of them in another frame.
pub inline fn corners_of(triangle: Triangle, vertices: [Vector]) -> Shape {
  [vertices[triangle[0]], vertices[triangle[1]], vertices[triangle[2]]]
}

pub inline fn Mesh.shape(self, i: Int) -> Shape { corners_of(@triangles[i], @vertices) }
