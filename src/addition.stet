// Finds the new building: the faces that the scene after has, and the scene before doesn't.
import parallel
import ./cover { Cover }
import ./difference { Difference, adds_nothing }
import ./geometry { file_tolerance }
import ./mesh { Mesh }
import ./shape { Shape, are_parallel, center_of, is_sliver }
import ./spreading

// Returns just the new faces of `after`.
pub fn new_faces(before: Mesh, after: Mesh) -> Mesh {
  // Nothing is new if all of it was there before, whatever has been pulled down or reordered.
  claim if adds_nothing(before, after) { result.triangles.is_empty() }

  matches = Difference.throughout(before, after)
  is_fresh = matches.after.map(found => found is :unmatched)

  // A wall may only have been cut or rounded in another way. Then the fresh triangles cover all of
  // it, and those that lie on it aren't new. One that's flush with a wall that's pulled down is.
  is_gone = matches.before.map(found => found is :unmatched)
  fresh_cover = cover_of(after, i => is_fresh[i])
  is_pulled_down = faces_off(fresh_cover, before, is_gone)

  // The second side of a wall may have been cut anew, while its first side is as it was.
  standing = cover_of(before, i => matches.before[i] is not :matched and not is_pulled_down[i])
  var is_new = faces_off(standing, after, is_fresh)

  // A wall that's cut at other corners, and runs on into a new one, was rebuilt along with that.
  spreading.across_corners(after, edit is_new, is_fresh, (from, to) => {
    not is_sliver(after.shape(from))
      and are_parallel(after.shape(from), after.shape(to))
      and not is_on_old_corners(after.shape(to), standing, fresh_cover)
  })

  spreading.over_faces(after, edit is_new)

  var added = Mesh { vertices: after.vertices }
  for i, triangle in after.triangles {
    invariant if adds_nothing(before, after) { added.triangles.is_empty() }

    if is_new[i] { added.triangles.push(triangle) }
  }

  added
}

// Whether both files have its corners, and those of the old triangle under its middle. They do if
// its face is only rounded, or cut into triangles in another way.
fn is_on_old_corners(shape: Shape, earlier: Cover, later: Cover) -> Bool {
  under = earlier.shape_at(center_of(shape)) else return false
  shape.all(corner => earlier.has_corner(corner, file_tolerance))
    and under.all(corner => later.has_corner(corner, file_tolerance))
}

fn cover_of(mesh: Mesh, is_chosen: fn(Int) -> Bool) -> Cover {
  var shapes = List<Shape>()
  for i in 0..mesh.triangles.size {
    if is_chosen(i) { shapes.push(mesh.shape(i)) }
  }

  Cover.of(shapes)
}

// For each triangle, whether its face has a changed part that isn't on the cover.
fn faces_off(cover: Cover, mesh: Mesh, is_changed: [Bool]) -> List<Bool> {
  claim if every changed in is_changed { not changed } {
    every off in result { not off }
  }

  var is_off = parallel.filled_by(mesh.triangles.size, i => {
    is_changed[i] and not cover.covers(mesh.shape(i))
  })

  spreading.over_faces(mesh, edit is_off)
  is_off
}
