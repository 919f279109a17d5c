// Finds the new building: the faces that the scene after has, and the scene before doesn't.
import parallel
import ./cover { Cover }
import ./difference { Difference, Match, adds_nothing }
import ./geometry { file_tolerance }
import ./mesh { Mesh }
import ./shape { Shape, are_parallel, center_of, is_sliver }
import ./spreading

// Returns just the new faces of `after`. An unmatched triangle is new, unless its wall is only cut
// or rounded anew.
pub fn new_faces(before: Mesh, after: Mesh) -> Mesh {
  // Nothing is new if all of it was there before, whatever has been pulled down or reordered.
  claim if adds_nothing(before, after) { result.triangles.is_empty() }

  matches = Difference.throughout(before, after)
  is_unmatched = matches.after.map(found => found is :unmatched)
  later = cover_of(after, i => is_unmatched[i])
  standing = still_standing(before, matches.before, later)

  // What's flush with a wall that's pulled down is new, since that wall isn't among these.
  var is_new = faces_off(standing, after, is_unmatched)
  spreading.across_corners(after, edit is_new, is_unmatched, (from, to) => {
    is_rebuilt_with(after.shape(to), after.shape(from), standing, later)
  })

  spreading.over_faces(after, edit is_new)
  part_of(after, is_new)
}

// BEFORE's walls that AFTER may only have cut or rounded anew. `later` is AFTER's unmatched
// triangles, and a face is pulled down unless those cover all that it has lost.
fn still_standing(before: Mesh, matches: [Match], later: Cover) -> Cover {
  is_pulled_down = faces_off(later, before, matches.map(found => found is :unmatched))

  // A surplus counts, since a wall's second side may be cut anew while its first is as it was.
  cover_of(before, i => matches[i] is not :matched and not is_pulled_down[i])
}

// A wall that's cut at other corners, and runs on into a new one, was rebuilt along with that.
fn is_rebuilt_with(wall: Shape, new_wall: Shape, standing: Cover, later: Cover) -> Bool {
  not is_sliver(new_wall)
    and are_parallel(new_wall, wall)
    and not is_on_old_corners(wall, standing, later)
}

// Whether both files have its corners, and those of the old triangle under its middle. They do if
// its face is only rounded, or cut into triangles in another way.
fn is_on_old_corners(shape: Shape, standing: Cover, later: Cover) -> Bool {
  under = standing.shape_at(center_of(shape)) else return false
  shape.all(corner => standing.has_corner(corner, file_tolerance))
    and under.all(corner => later.has_corner(corner, file_tolerance))
}

fn cover_of(mesh: Mesh, is_chosen: fn(Int) -> Bool) -> Cover {
  var shapes = List<Shape>()
  for i in 0..mesh.triangles.size {
    if is_chosen(i) { shapes.push(mesh.shape(i)) }
  }

  Cover.of(shapes)
}

// For each triangle, whether its face has a changed part that isn't on the cover.
fn faces_off(cover: Cover, mesh: Mesh, is_changed: [Bool]) -> List<Bool> {
  claim if every changed in is_changed { not changed } {
    every off in result { not off }
  }

  var is_off = parallel.filled_by(mesh.triangles.size, i => {
    is_changed[i] and not cover.covers(mesh.shape(i))
  })

  spreading.over_faces(mesh, edit is_off)
  is_off
}

fn part_of(mesh: Mesh, is_chosen: [Bool]) -> Mesh {
  claim if not is_chosen.has(true) { result.triangles.is_empty() }

  var part = Mesh { vertices: mesh.vertices }
  for i, triangle in mesh.triangles {
    if is_chosen[i] { part.triangles.push(triangle) }
  }

  part
}
