// Finds the new building: the faces that the scene after has, and the scene before doesn't.
import parallel
import ./cover { Cover }
import ./geometry { file_tolerance }
import ./mesh { Mesh }
import ./shape { Shape, are_parallel, center_of, is_sliver }
import ./spots { Spot, key_of }
import ./spreading

// How many times each scene lists one triangle.
type Listings { before: Size = 0, after: Size = 0 }

// Returns just the new faces of `after`.
pub fn new_faces(before: Mesh, after: Mesh) -> Mesh {
  // Nothing is new if all of it was there before, whatever has been pulled down or reordered.
  spec adds_nothing = every triangle in after.triangles {
    any earlier in before.triangles { key_of(earlier, before) == key_of(triangle, after) }
  }

  claim if adds_nothing { result.triangles.is_empty() }

  var listings = Map<[Spot; 3], Listings>()
  for i, triangle in before.triangles {
    invariant every earlier in before.triangles[..i] { listings.has(key_of(earlier, before)) }

    listings.get_or_insert(key_of(triangle, before), Listings {}).before += 1
  }

  var is_fresh = List.filled(after.triangles.size, false)
  for i, triangle in after.triangles {
    invariant every earlier in before.triangles { listings.has(key_of(earlier, before)) }
    invariant if adds_nothing {
      every fresh in is_fresh { not fresh }
    }

    if edit listings.get(key_of(triangle, after)) is some(found) {
      found.after += 1
    } else {
      is_fresh[i] = true
    }
  }

  // A wall may only have been cut or rounded in another way. Then the fresh triangles cover all of
  // it, and those that lie on it aren't new. One that's flush with a wall that's pulled down is.
  counts = parallel.map(before.triangles, triangle => listings[key_of(triangle, before)])
  is_gone = counts.map(count => count.after == 0)
  fresh_cover = cover_of(after, i => is_fresh[i])
  is_pulled_down = faces_off(fresh_cover, before, is_gone)

  // The second side of a wall may have been cut anew, while its first side is as it was.
  standing = cover_of(before, i => counts[i].after < counts[i].before and not is_pulled_down[i])
  var is_new = faces_off(standing, after, is_fresh)

  // A wall that's cut at other corners, and runs on into a new one, was rebuilt along with that.
  spreading.across_corners(after, edit is_new, is_fresh, (from, to) => {
    not is_sliver(after.shape(from))
      and are_parallel(after.shape(from), after.shape(to))
      and not is_on_old_corners(after.shape(to), standing, fresh_cover)
  })

  spreading.over_faces(after, edit is_new)

  var added = Mesh { vertices: after.vertices }
  for i, triangle in after.triangles {
    invariant if adds_nothing { added.triangles.is_empty() }

    if is_new[i] { added.triangles.push(triangle) }
  }

  added
}

// Whether both files have its corners, and those of the old triangle under its middle. They do if
// its face is only rounded, or cut into triangles in another way.
fn is_on_old_corners(shape: Shape, earlier: Cover, later: Cover) -> Bool {
  under = earlier.shape_at(center_of(shape)) else return false
  shape.all(corner => earlier.has_corner(corner, file_tolerance))
    and under.all(corner => later.has_corner(corner, file_tolerance))
}

fn cover_of(mesh: Mesh, is_chosen: fn(Int) -> Bool) -> Cover {
  var shapes = List<Shape>()
  for i in 0..mesh.triangles.size {
    if is_chosen(i) { shapes.push(mesh.shape(i)) }
  }

  Cover.of(shapes)
}

// For each triangle, whether its face has a changed part that isn't on the cover.
fn faces_off(cover: Cover, mesh: Mesh, is_changed: [Bool]) -> List<Bool> {
  claim if every changed in is_changed { not changed } {
    every off in result { not off }
  }

  var is_off = parallel.filled_by(mesh.triangles.size, i => {
    is_changed[i] and not cover.covers(mesh.shape(i))
  })

  spreading.over_faces(mesh, edit is_off)
  is_off
}
