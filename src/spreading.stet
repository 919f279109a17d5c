// Spreads a mark from some of a mesh's triangles to others. A list has an item for each triangle.
import ./geometry { Vector }
import ./mesh { Mesh }
import ./shape { is_sliver }
import ./spots { Spot, spot_of }

// Corners in one centimeter cube are joined, since two faces may work theirs out differently. The
// cubes' sides are off the round numbers, where corners tend to be.
fn joint_of(point: Vector) -> Spot { spot_of(point.map(x => (x * 100.0 + 0.318).floor())) }

// Marks each open triangle that shares a corner with a marked one that leads to it, and so on.
pub fn across_corners(
  mesh: Mesh,
  edit is_marked: [Bool],
  is_open: [Bool],
  leads_to: fn(Int, Int) -> Bool,
) {
  // Marks only spread from others.
  claim if not (old is_marked).has(true) { not is_marked.has(true) }

  var waiting = List<Int>(), open_at = Map<Spot, List<Int>>()
  for i in 0..mesh.triangles.size {
    if is_marked[i] {
      waiting.push(i)
    } else if is_open[i] {
      for corner in mesh.shape(i) { open_at.get_or_insert(joint_of(corner), []).push(i) }
    }
  }

  while waiting.pop() is some(from) {
    invariant if not (old is_marked).has(true) { waiting.is_empty() and not is_marked.has(true) }

    for corner in mesh.shape(from) {
      edit neighbors = open_at.get(joint_of(corner)) else continue
      for to in neighbors {
        if is_marked[to] or not leads_to(from, to) { continue }
        is_marked[to] = true
        waiting.push(to)
      }

      neighbors.retain(to => not is_marked[to])
    }
  }
}

// Marks all of each face that has a marked triangle.
pub fn over_faces(mesh: Mesh, edit is_marked: [Bool]) {
  // A corner in the middle of an edge can leave a sliver, which says nothing of its face.
  for polygon in mesh.polygons {
    if any i in polygon.start..polygon.end { is_marked[i] and not is_sliver(mesh.shape(i)) } {
      is_marked[polygon.start..polygon.end].fill(true)
    }
  }
}
