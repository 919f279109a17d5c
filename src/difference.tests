import vectors { vec3 }

type Kind = Int where 0 <= it <= 4

// A triangle of each kind, which is listed from either end.
fn scene_of(triangles: [(Kind, Bool)]) -> Mesh {
  Mesh {
    vertices: List.filled_by(7, i => vec3(F64(i), F64(i * i), 0.0)),
    triangles: triangles.map(((kind, is_reversed)) => {
      first = u32(kind)
      if is_reversed { [first + 2, first + 1, first] } else { [first, first + 1, first + 2] }
    }),
  }
}

test "a triangle differs just if one scene has it more often" (
  before: List<(Kind, Bool)>,
  after: List<(Kind, Bool)>,
) {
  found = Difference.between(scene_of(before), scene_of(after))
  for kind in 0..=4 {
    surplus = before.count(listed => listed.0 == kind) - after.count(listed => listed.0 == kind)
    expect differing(found.before).any(i => before[i].0 == kind) == (surplus > 0)
    expect differing(found.after).any(i => after[i].0 == kind) == (surplus < 0)
  }
}

fn expected_matches(own: [(Kind, Bool)], other: [(Kind, Bool)]) -> List<Match> {
  own.map(((kind, _)) => {
    if not other.any(listed => listed.0 == kind) { return Match.unmatched }
    is_surplus = own.count(listed => listed.0 == kind) > other.count(listed => listed.0 == kind)
    if is_surplus { :surplus } else { :matched }
  })
}

test "each triangle is judged by all of its listings, wherever they are" (
  before: List<(Kind, Bool)>,
  after: List<(Kind, Bool)>,
) {
  expect Difference.throughout(scene_of(before), scene_of(after)) == Difference {
    before: expected_matches(before, after),
    after: expected_matches(after, before),
  }
}

test "a triangle that both files begin with is only counted when their ends are searched" {
  (before, after) = (scene_of([(0, false)]), scene_of([(0, false), (0, true)]))
  expect Difference.between(before, after).after == [:matched, :unmatched]
  expect Difference.throughout(before, after).after == [:surplus, :surplus]
}
