import random { Rng }
import vectors { vec2, vec3 }
import ./blocks { Block, block, mesh_of, random_blocks, sides_of }
import ./cutting { add_face }
import ./exports { cut_up, obj_text, to_centimeters, turned }
import ./geometry { Vector, up }
import ./mesh { corners_of }
import ./obj
import ./tracer { Site }

fn shapes_of(mesh: Mesh) -> List<Shape> {
  mesh.triangles.map(triangle => corners_of(triangle, mesh.vertices))
}

// The same triangles in another order, each with vertices of its own, from any corner either way.
fn relisted(edit rng: Rng, mesh: Mesh) -> Mesh {
  var shapes = shapes_of(mesh), listed = Mesh {}
  rng.shuffle(edit shapes)
  for edit corners in shapes {
    rng.shuffle(edit corners)
    first = u32(listed.vertices.size)
    listed.vertices.extend(corners)
    add_face(edit listed, [first, first + 1, first + 2])
  }

  listed
}

test "just what's built is new, however the old scene is listed" (seed: u32) {
  var rng = random.new(seed)
  kept = random_blocks(edit rng, rng.below(5))
  pulled_down = random_blocks(edit rng, rng.below(3))
  built = random_blocks(edit rng, rng.below(3))
  before = relisted(edit rng, mesh_of(kept + pulled_down))
  expect shapes_of(new_faces(before, mesh_of(built + kept))) == shapes_of(mesh_of(built))
}

test "minus zero is the same place as zero" {
  before = obj.parse("v 0 0 0\nv 1 0 0\nv 0 0 1\nf 1 2 3")
  expect new_faces(before, obj.parse("v -0 0 0\nv 1 -0.0 0\nv 0 0 1\nf 1 2 3")).triangles.is_empty()
}

// Its two party walls are its neighbors' too.
test "a house that fills a gap is new, though all of its corners were there" {
  row = [block(0.0, 0.0, 9.0, 9.0), block(18.0, 0.0, 9.0, 9.0)]
  house = block(9.0, 0.0, 9.0, 9.0)
  expect shapes_of(new_faces(mesh_of(row), mesh_of([house] + row)))
    == shapes_of(mesh_of([house]))[..8]
}

// One corner is raised, or a gable is added, which can leave one of the old triangles as it was.
test "all of a wall that's made taller is new" {
  corners = "v 0 0 0\nv 8 0 0\nv 8 0 5\nv 0 0 5\nv 8 0 9\nv 0 0 9\nv 4 0 9\n"
  taller = obj.parse(corners + each("f 1 2 5 6", "f 1 2 5 4", "f 1 2 3 6", "f 1 2 3 7 4"))
  expect new_faces(obj.parse(corners + "f 1 2 3 4"), taller).triangles == taller.triangles
}

test "a storey that has faces of its own leaves the walls below it old" {
  house = block(0.0, 0.0, 9.0, 6.0)
  storey = Block { low: vec3(0.0, 0.0, 6.0), high: vec3(9.0, 9.0, 9.0) }
  expect shapes_of(new_faces(mesh_of([house]), mesh_of([house, storey])))
    == shapes_of(mesh_of([storey]))[2..]
}

// The blocks are turned, and each face is cut into a grid of cells, along either diagonal.
fn export(edit rng: Rng, blocks: [Block], angle: F64, place: fn(Vector) -> Vector) -> Mesh {
  obj.parse(obj_text(cut_up(edit rng, sides_of(blocks)), point => place(turned(point, angle))))
}

// The tower stands apart, so that none of it is on an old wall.
test "a scene that's cut and rounded anew has nothing new but what's built" (
  seed: u32,
  site: Site,
) {
  var rng = random.new(seed)
  (kept, angle) = (random_blocks(edit rng, 3), rng.float())
  before = export(edit rng, kept, angle, point => site.center + point)
  built = each(List<Block>(), [block(90.0, 0.0, 9.0, 60.0)])
  after = export(edit rng, kept + built, angle, point => to_centimeters(site.center + point))

  expect shapes_of(new_faces(before, after)) == shapes_of(after)
    .filter(shape => (shape[0] - site.center).xy().dot(vec2(angle.cos(), angle.sin())) > 80.0)
}

test "a wall isn't new for its diagonal, a second side, or a corner in the middle of an edge" {
  corners = "v 0 0 0\nv 8 0 0\nv 8 0 5\nv 0 0 5\nv 4 0 5\nv 0 0 2\nv 8 0 2\nv 4 0 0\n"
  ways = [
    "f 1 2 3 4",
    "f 1 2 3\nf 1 3 4",
    "f 1 2 4\nf 2 3 4",
    "f 1 2 3 4\nf 4 3 2 1",
    "f 1 2 3 5 4",
    "f 1 2 3 4 6",
    "f 1 2 7 3 4",
    "f 1 8 2 3 4",
    "f 1 2 7 6\nf 6 7 3 4",
  ]

  (before, after) = (obj.parse(corners + each(ways)), obj.parse(corners + each(ways)))
  expect shapes_of(new_faces(before, after))
    .all(([a, b, c]) => (b - a).cross(c - a).length() == 0.0)
}

test "a wall that's listed twice isn't new when its two sides are cut differently" {
  corners = "v 0 0 0\nv 8 0 0\nv 8 0 5\nv 0 0 5\n"
  before = obj.parse(corners + "f 1 2 3 4\nf 4 3 2 1")
  after = obj.parse(corners + "f 1 2 3\nf 1 3 4\nf 1 2 4\nf 2 3 4")
  expect new_faces(before, after).triangles.is_empty()
}

// The first is a tower with a wall for each storey, and the second has the old block's footprint.
test "a building is new even where it's flush with one that's pulled down" {
  chawl = Block { low: vec3(-40.0, -5.0, 0.0), high: vec3(40.0, 5.0, 17.0) }
  storeys = List.filled_by(9, i => {
    Block { low: vec3(8.0, -5.0, F64(3 * i + 1)), high: vec3(18.0, 5.0, F64(3 * i + 4)) }
  })

  after = mesh_of(each(storeys, [Block { low: chawl.low + up, high: chawl.high - up }]))
  expect new_faces(mesh_of([chawl]), after).triangles == after.triangles
}

test "a panel is new however thin it is, or close to a wall that stays" {
  wall = block(0.0, 0.0, 9.0, 9.0)
  panel = Block { low: vec3(1.0, -0.001, 1.0), high: vec3(1.0 + each(0.001, 5.0), 0.0, 5.0) }
  expect shapes_of(new_faces(mesh_of([wall]), mesh_of([wall, panel])))
    == shapes_of(mesh_of([panel]))
}
