import random { Rng }
import vectors { vec3 }
import ./blocks { Block, block, mesh_of, random_blocks }
import ./obj

fn shapes_of(mesh: Mesh) -> List<[Vector; 3]> {
  mesh.triangles.map(triangle => corners_of(triangle, mesh.vertices))
}

// The same triangles in another order, each with vertices of its own, from any corner either way.
fn relisted(edit rng: Rng, mesh: Mesh) -> Mesh {
  var shapes = shapes_of(mesh), listed = Mesh {}
  rng.shuffle(edit shapes)
  for edit corners in shapes {
    rng.shuffle(edit corners)
    first = u32(listed.vertices.size)
    listed.vertices.extend(corners)
    listed.add_face([first, first + 1, first + 2])
  }

  listed
}

test "just what's built is new, however the old scene is listed" (seed: u32) {
  var rng = random.new(seed)
  kept = random_blocks(edit rng, rng.below(5))
  pulled_down = random_blocks(edit rng, rng.below(3))
  built = random_blocks(edit rng, rng.below(3))
  before = relisted(edit rng, mesh_of(kept + pulled_down))
  expect shapes_of(new_faces(before, mesh_of(built + kept))) == shapes_of(mesh_of(built))
}

test "minus zero is the same place as zero" {
  before = obj.parse("v 0 0 0\nv 1 0 0\nv 0 0 1\nf 1 2 3")
  expect new_faces(before, obj.parse("v -0 0 0\nv 1 -0.0 0\nv 0 0 1\nf 1 2 3")).triangles.is_empty()
}

// Its two party walls are its neighbors' too.
test "a house that fills a gap is new, though all of its corners were there" {
  row = [block(0.0, 0.0, 9.0, 9.0), block(18.0, 0.0, 9.0, 9.0)]
  house = block(9.0, 0.0, 9.0, 9.0)
  expect shapes_of(new_faces(mesh_of(row), mesh_of([house] + row)))
    == shapes_of(mesh_of([house]))[..8]
}

// One corner is raised, or a gable is added, which can leave one of the old triangles as it was.
test "all of a wall that's made taller is new" {
  corners = "v 0 0 0\nv 8 0 0\nv 8 0 5\nv 0 0 5\nv 8 0 9\nv 0 0 9\nv 4 0 9\n"
  taller = obj.parse(corners + each("f 1 2 5 6", "f 1 2 5 4", "f 1 2 3 6", "f 1 2 3 7 4"))
  expect new_faces(obj.parse(corners + "f 1 2 3 4"), taller).triangles == taller.triangles
}

test "a storey that has faces of its own leaves the walls below it old" {
  house = block(0.0, 0.0, 9.0, 6.0)
  storey = Block { low: vec3(0.0, 0.0, 6.0), high: vec3(9.0, 9.0, 9.0) }
  expect shapes_of(new_faces(mesh_of([house]), mesh_of([house, storey])))
    == shapes_of(mesh_of([storey]))[2..]
}
