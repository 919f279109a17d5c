// Keeps the way that two files round a surface from passing for a change in the light.
//
// Where both have a surface in about one place, each scene is given the other's copy as well as its
// own. So if nothing is built, the two cast the very same shadows. Moving one copy onto the other
// would do that too, but would open cracks between it and whatever it's joined to.
import parallel
import ./cover { Cover }
import ./difference { Difference, differing }
import ./mesh { Mesh }
import ./shape { Shape }

// Returns the scenes before and after.
pub fn share_surfaces(take before: Mesh, take after: Mesh) -> (Mesh, Mesh) {
  // Two identical files are left just as they are.
  claim if identical(old before, old after) {
    identical(result.0, old before) and identical(result.1, old after)
  }

  // Nothing is moved or taken away, so no light gets in where a file lets none.
  claim begins_with(result.0, old before) and begins_with(result.1, old after)

  matches = Difference.between(before, after)
  earlier = parallel.map(differing(matches.before), i => before.shape(i))
  later = parallel.map(differing(matches.after), i => after.shape(i))
  (extended(before, shared_parts(later, earlier)), extended(after, shared_parts(earlier, later)))
}

spec fn begins_with(scene: Mesh, own: Mesh) -> Bool {
  own.vertices.size <= scene.vertices.size
    and own.triangles.size <= scene.triangles.size
    and identical(scene.vertices[..own.vertices.size], own.vertices[..])
    and scene.triangles[..own.triangles.size] == own.triangles[..]
}

// What the other scene has of each shape.
fn shared_parts(shapes: [Shape], others: [Shape]) -> List<List<Shape>> {
  other = Cover.of(others)
  parallel.map(shapes, shape => {
    // A flat face that's only cut anew needs no copy, and a fan of slivers is slow to cover.
    if shape.all(corner => other.has_corner(corner, 0.0)) and other.parts_beside(shape).is_empty() {
      return []
    }

    if other.covers(shape) { [shape] } else { other.parts_beside(shape) }
  })
}

fn extended(take scene: Mesh, parts: [List<Shape>]) -> Mesh {
  for shapes in parts {
    for shape in shapes {
      first = u32(scene.vertices.size)
      scene.vertices.extend(shape)
      scene.triangles.push([first, first + 1, first + 2])
    }
  }

  scene
}
