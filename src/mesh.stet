// A scene's buildings, as triangles. Both sides of a triangle are solid, so its winding is free.
import ./geometry { Vector }
import ./shape { Shape }

// Three positions in a mesh's `vertices`.
pub type Triangle = [u32; 3]

// The triangles start..end, which were cut from one face.
pub data Polygon { start: Size, end: Size }

// A face that isn't flat, with its corners in order around it. Its triangles begin at `start`.
pub data Warped { start: Size, corners: List<u32> }

pub fn Warped.end(self) -> Int { @start + @corners.size - 2 }

// A triangle that's in none of the polygons is a face by itself.
pub data Mesh {
  vertices: List<Vector> = [],
  triangles: List<Triangle> = [],
  polygons: List<Polygon> = [],
  warped: List<Warped> = [],
}

// A triangle's corners, from a mesh's vertices or from a copy of them in another frame.
pub inline fn corners_of(triangle: Triangle, vertices: [Vector]) -> Shape {
  [vertices[triangle[0]], vertices[triangle[1]], vertices[triangle[2]]]
}

pub inline fn Mesh.shape(self, i: Int) -> Shape { corners_of(@triangles[i], @vertices) }

// A point's coordinates as bits, since a float can't be a key.
pub type Spot = (u64, u64, u64)

// Adding zero turns -0 into 0.
fn spot_of(point: Vector) -> Spot {
  ((point.x + 0.0).bits(), (point.y + 0.0).bits(), (point.z + 0.0).bits())
}

pub inline fn spots_of(shape: Shape) -> [Spot; 3] {
  [spot_of(shape[0]), spot_of(shape[1]), spot_of(shape[2])]
}

// This is the same however a file numbers or orders a triangle's corners.
pub fn key_of(triangle: Triangle, mesh: Mesh) -> [Spot; 3] {
  var spots = spots_of(corners_of(triangle, mesh.vertices))
  spots.sort()
  spots
}

// Corners in one centimeter cube are joined, since two faces may work theirs out differently. The
// cubes' sides are off the round numbers, where corners tend to be.
fn joint_of(point: Vector) -> Spot { spot_of(point.map(x => (x * 100.0 + 0.318).floor())) }

// Marks each open triangle that shares a corner with a marked one that leads to it, and so on.
pub fn Mesh.spread(self, edit is_marked: [Bool], is_open: [Bool], leads_to: fn(Int, Int) -> Bool) {
  // Marks only spread from others.
  claim if not (old is_marked).has(true) { not is_marked.has(true) }

  var waiting = List<Int>(), open_at = Map<Spot, List<Int>>()
  for i in 0..@triangles.size {
    if is_marked[i] {
      waiting.push(i)
    } else if is_open[i] {
      for corner in @shape(i) { open_at.get_or_insert(joint_of(corner), []).push(i) }
    }
  }

  while waiting.pop() is some(from) {
    invariant if not (old is_marked).has(true) { waiting.is_empty() and not is_marked.has(true) }

    for corner in @shape(from) {
      edit neighbors = open_at.get(joint_of(corner)) else continue
      for to in neighbors {
        if is_marked[to] or not leads_to(from, to) { continue }
        is_marked[to] = true
        waiting.push(to)
      }

      neighbors.retain(to => not is_marked[to])
    }
  }
}
