import random
import vectors { vec3 }

fn face(points: [Vector]) -> Mesh {
  var mesh = Mesh { vertices: copy points }
  mesh.add_face(List.filled_by(points.size, i => u32(i)))
  mesh
}

fn area(mesh: Mesh) -> F64 {
  var total = 0.0
  for [a, b, c] in mesh.triangles {
    corner = mesh.vertices[a]
    total += (mesh.vertices[b] - corner).cross(mesh.vertices[c] - corner).length() / 2.0
  }

  total
}

fn level(points: [(Int, Int)]) -> List<Vector> { points.map(((x, y)) => vec3(F64(x), F64(y), 7.0)) }

type Height = Int where 1 <= it <= 4

// Triangles that spilled outside the face, or overlapped, would add up to more than its area.
test "a skyline is covered exactly, however it's turned and wherever it starts" (
  heights: List<Height>,
  start: u8,
  is_reversed: Bool,
  is_upright: Bool,
  angle: u8,
) {
  if heights.is_empty() { return }
  var steps: List<(Int, Int)> = [(heights.size, 0), (0, 0)]
  for x, height in heights { steps.extend([(x, height), (x + 1, height)]) }
  if is_reversed { steps.reverse() }
  turned = vec2(F64(angle).cos(), F64(angle).sin())
  points = List.filled_by(steps.size, i => {
    (x, y) = steps[(i + start) % steps.size]
    p = vec2(F64(x), F64(y)).rotate(turned)
    if is_upright { vec3(0.6 * p.x, 0.8 * p.x, p.y) } else { vec3(p.x, p.y, 7.0) }
  })

  expect area(face(points)).is_near(F64(heights.sum()), 1e-6)
}

test "a roof keeps a light well that's joined to its edge by a slit" {
  outer = level([(0, 0), (4, 0), (4, 4), (0, 4), (0, 0)])
  well = level([(1, 1), (1, 3), (3, 3), (3, 1), (1, 1)])
  expect area(face(outer + well)) == 12.0
}

expect area(face(level([(0, 0), (1, 1), (2, 2), (3, 3)]))) == 0.0
expect face(level([(0, 0), (4, 4), (4, 0), (0, 2)])) fails CrossesItself {}
expect face(level([(0, 0), (4, 4), (4, 0), (0, 4)])) fails CrossesItself {}

test "a notch that's only a centimeter wide isn't filled in" {
  start = each(0..6)
  steps = [(0, 0), (2, 0), (2, 1), (1, 1), (1, 2), (0, 2)]
  outline = level(List.filled_by(6, i => steps[(start + i) % 6]))
  expect area(face(outline.map(corner => corner * 0.01))).is_near(3e-4, 1e-12)
}

// The triangles' corners, without regard to their order or their numbers.
fn shapes(mesh: Mesh) -> List<List<(F64, F64, F64)>> {
  mesh.triangles
    .map(triangle => corners_of(triangle, mesh.vertices).map(p => (p.x, p.y, p.z)).sorted())
    .sorted()
}

// The outline winds once around the origin, and may have a slit from its westernmost corner.
test "a face is cut the same way from any corner, and either way around" (
  seed: u32,
  has_slit: Bool,
) {
  var rng = random.new(seed)
  size = 4 + rng.below(6)
  var points = List.filled_by(size, i => {
    angle = (360.0 * F64(i) / F64(size)).to_radians()
    reach = if i == 0 { 9.0 } else { 4.0 + 4.0 * rng.float() }
    vec3(-reach * angle.cos(), reach * angle.sin(), rng.float())
  })

  if has_slit { points.extend([points[0], Vec3.zero()]) }
  for start in 0..points.size {
    relisted = points[start..] + points[..start]
    expect shapes(face(relisted)) == shapes(face(points))
    expect shapes(face(relisted.reversed())) == shapes(face(points))
  }
}

test "a face whose corners were in a line before they were rounded isn't refused" {
  points = [(0.0, 0.0), (1.985724, 0.668169), (2.185123, 0.735265), (7.375838, 2.481871)]
  expect area(face(points.map(((x, y)) => vec3(x, y, 7.0)))) < 1e-5
}

test "two roofs that are joined by a bent slit aren't refused" {
  west = [(1, 1), (1, 3), (-1, 3), (1, 1)]
  east = [(3, 1), (5, 3), (3, 3), (3, 1)]
  expect area(face(level([(-2, -2)]) + level(east) + level([(-2, -2)]) + level(west))) == 4.0
}
