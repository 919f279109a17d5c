import random
import vectors { vec3 }
import ./geometry { Frame }
import ./mesh { corners_of }
import ./tracer { Site, jitter }

fn face(points: [Vector]) -> Mesh {
  var mesh = Mesh { vertices: copy points }
  add_face(edit mesh, List.filled_by(points.size, i => u32(i)))
  mesh
}

fn area(mesh: Mesh) -> F64 {
  var total = 0.0
  for [a, b, c] in mesh.triangles {
    corner = mesh.vertices[a]
    total += (mesh.vertices[b] - corner).cross(mesh.vertices[c] - corner).length() / 2.0
  }

  total
}

fn level(points: [(Int, Int)]) -> List<Vector> { points.map(((x, y)) => vec3(F64(x), F64(y), 7.0)) }

type Height = Int where 1 <= it <= 4

// Triangles that spilled outside the face, or overlapped, would add up to more than its area.
test "a skyline is covered exactly, however it's turned and wherever it starts" (
  heights: List<Height>,
  start: u8,
  is_reversed: Bool,
  is_upright: Bool,
  angle: u8,
) {
  if heights.is_empty() { return }
  var steps: List<(Int, Int)> = [(heights.size, 0), (0, 0)]
  for x, height in heights { steps.extend([(x, height), (x + 1, height)]) }
  if is_reversed { steps.reverse() }
  turned = vec2(F64(angle).cos(), F64(angle).sin())
  points = List.filled_by(steps.size, i => {
    (x, y) = steps[(i + start) % steps.size]
    p = vec2(F64(x), F64(y)).rotate(turned)
    if is_upright { vec3(0.6 * p.x, 0.8 * p.x, p.y) } else { vec3(p.x, p.y, 7.0) }
  })

  expect area(face(points)).is_near(F64(heights.sum()), 1e-6)
}

test "a roof keeps a light well that's joined to its edge by a slit" {
  outer = level([(0, 0), (4, 0), (4, 4), (0, 4), (0, 0)])
  well = level([(1, 1), (1, 3), (3, 3), (3, 1), (1, 1)])
  expect area(face(outer + well)) == 12.0
}

expect area(face(level([(0, 0), (1, 1), (2, 2), (3, 3)]))) == 0.0
expect face(level([(0, 0), (4, 4), (4, 0), (0, 2)])) fails CrossesItself {}
expect face(level([(0, 0), (4, 4), (4, 0), (0, 4)])) fails CrossesItself {}

test "a notch that's only a centimeter wide isn't filled in" {
  start = each(0..6)
  steps = [(0, 0), (2, 0), (2, 1), (1, 1), (1, 2), (0, 2)]
  outline = level(List.filled_by(6, i => steps[(start + i) % 6]))
  expect area(face(outline.map(corner => corner * 0.01))).is_near(3e-4, 1e-12)
}

// The triangles' corners, without regard to their order or their numbers.
fn shapes(mesh: Mesh) -> List<List<(F64, F64, F64)>> {
  mesh.triangles
    .map(triangle => corners_of(triangle, mesh.vertices).map(p => (p.x, p.y, p.z)).sorted())
    .sorted()
}

// The outline winds once around the origin, and may have a slit from its westernmost corner.
test "a face is cut the same way from any corner, and either way around" (
  seed: u32,
  has_slit: Bool,
) {
  var rng = random.new(seed)
  size = 4 + rng.below(6)
  var points = List.filled_by(size, i => {
    angle = (360.0 * F64(i) / F64(size)).to_radians()
    reach = if i == 0 { 9.0 } else { 4.0 + 4.0 * rng.float() }
    vec3(-reach * angle.cos(), reach * angle.sin(), rng.float())
  })

  if has_slit { points.extend([points[0], Vec3.zero()]) }
  for start in 0..points.size {
    relisted = points[start..] + points[..start]
    expect shapes(face(relisted)) == shapes(face(points))
    expect shapes(face(relisted.reversed())) == shapes(face(points))
  }
}

test "a face whose corners were in a line before they were rounded isn't refused" {
  points = [(0.0, 0.0), (1.985724, 0.668169), (2.185123, 0.735265), (7.375838, 2.481871)]
  expect area(face(points.map(((x, y)) => vec3(x, y, 7.0)))) < 1e-5
}

test "two roofs that are joined by a bent slit aren't refused" {
  west = [(1, 1), (1, 3), (-1, 3), (1, 1)]
  east = [(3, 1), (5, 3), (3, 3), (3, 1)]
  expect area(face(level([(-2, -2)]) + level(east) + level([(-2, -2)]) + level(west))) == 4.0
}

// A floor plan that grows a square meter at a time, from any edge. Where its wings meet they aren't
// joined, so it has slits, wells and corners on other edges. Returns its outline and its area.
fn random_plan(edit rng: random.Rng) -> (List<Vector>, Int) {
  var outline: List<(Int, Int)> = [(0, 0), (1, 0), (1, 1), (0, 1)], cells = Set.of([(0, 0)])
  for _ in 0..rng.below(80) {
    at = rng.below(outline.size)
    (a, b) = (outline[at], outline[(at + 1) % outline.size])
    (x, y) = (b.1 - a.1, a.0 - b.0)
    cell = (min(a.0, b.0 + x), min(a.1, b.1 + y))
    if cells.has(cell) { continue }
    cells.add(cell)
    outline.insert(at + 1, (b.0 + x, b.1 + y))
    outline.insert(at + 1, (a.0 + x, a.1 + y))
  }

  // Most of the corners that are partway along a straight edge are left out.
  points = level(outline)
  var kept = List<Vector>()
  for i, point in points {
    neighbors = points[(i + 1) % points.size] + points[(i + points.size - 1) % points.size]
    if neighbors != point * 2.0 or rng.chance(0.2) { kept.push(point) }
  }

  (kept, cells.size)
}

type Places = Int where 2 <= it <= 9

test "a plan that touches itself is covered, however it's turned and rounded" (
  seed: u32,
  places: Places,
  site: Site,
) {
  var rng = random.new(seed)
  per_meter = F64(10.pow(places))
  for _ in 0..20 {
    (plan, size) = random_plan(edit rng)
    frame = Frame.looking(site.center, jitter(edit rng).normalize_or_zero())
    turned = plan.map(point => frame.origin + frame.world_direction(point))
    rounded = turned.map(point => (point * per_meter).map(F64.round) / per_meter)
    expect area(face(plan)) == F64(size)

    // Each edge has moved by less than one in the last place, and the plan is under 4 m around for
    // each of its cells.
    expect (area(face(rounded)) - F64(size)).abs() < 4.0 * F64(size) * (1.0 / per_meter + 3e-8)
  }
}

test "a figure of eight is refused, however finely it's drawn" {
  (size, width) = (each(7, 50, 2001), each(0.05, 1.0, 30.0))
  points = List.filled_by(size, i => {
    angle = (360.0 * F64(i) / F64(size)).to_radians()
    vec3(angle.cos(), (2.0 * angle).sin(), 0.0) * width
  })

  expect face(points) fails CrossesItself {}
}
