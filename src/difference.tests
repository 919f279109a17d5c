import vectors { vec3 }

type Kind = Int where 0 <= it <= 4

// A triangle of each kind, which is listed from either end.
fn scene_of(triangles: [(Kind, Bool)]) -> Mesh {
  Mesh {
    vertices: List.filled_by(7, i => vec3(F64(i), F64(i * i), 0.0)),
    triangles: triangles.map(((kind, is_reversed)) => {
      first = u32(kind)
      if is_reversed { [first + 2, first + 1, first] } else { [first, first + 1, first + 2] }
    }),
  }
}

test "a triangle differs just if one scene has it more often" (
  before: List<(Kind, Bool)>,
  after: List<(Kind, Bool)>,
) {
  found = Difference.between(scene_of(before), scene_of(after))
  for kind in 0..=4 {
    surplus = before.count(listed => listed.0 == kind) - after.count(listed => listed.0 == kind)
    expect found.before.any(i => before[i].0 == kind) == (surplus > 0)
    expect found.after.any(i => after[i].0 == kind) == (surplus < 0)
  }
}
