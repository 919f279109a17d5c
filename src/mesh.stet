// A scene's buildings, as triangles. Both sides of a triangle are solid, so its winding is free.
import ./geometry { Vector }
import ./shape { Shape }

// Three positions in a mesh's `vertices`.
pub type Triangle = [u32; 3]

// The triangles start..end, which were cut from one face.
pub data Polygon { start: Size, end: Size }

// A face that isn't flat, with its corners in order around it. Its triangles begin at `start`.
pub data Warped { start: Size, corners: List<u32> }

pub fn Warped.end(self) -> Int { @start + @corners.size - 2 }

// A triangle that's in none of the polygons is a face by itself.
pub data Mesh {
  vertices: List<Vector> = [],
  triangles: List<Triangle> = [],
  polygons: List<Polygon> = [],
  warped: List<Warped> = [],
}

// A triangle's corners, from a mesh's vertices or from a copy of them in another frame.
pub inline fn corners_of(triangle: Triangle, vertices: [Vector]) -> Shape {
  [vertices[triangle[0]], vertices[triangle[1]], vertices[triangle[2]]]
}

pub inline fn Mesh.shape(self, i: Int) -> Shape { corners_of(@triangles[i], @vertices) }
