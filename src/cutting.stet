// Cuts a face into triangles, by taking one corner after another off its outline.
import vectors { Vec2, Vec3, vec2 }
import ./geometry { Vector }
import ./mesh { Mesh, Polygon }
import ./shape { area_vector }

// As seen along one axis, so a face that's steeply twisted can fail with this too.
pub type CrossesItself {}

// In meters. Edges that were drawn to touch may cross by this much once a file has rounded them, to
// a centimeter at worst. Each is only used on what the one before it couldn't cut.
const slacks = [1e-7, 1e-6, 1e-5, 1e-4, 1e-3, 2e-3, 5e-3, 1e-2, 2e-2]

// Cuts a flat polygon into triangles, and adds them. It may be concave, as an L-shaped roof is,
// where a fan of triangles would shade the courtyard too.
pub fn add_face(edit mesh: Mesh, corners: [u32]) {
  require corners.size >= 3

  if corners is [a, b, c] {
    mesh.triangles.push([a, b, c])
    return
  }

  // A face that has no area can't be seen or cast a shadow.
  var outline = flatten(mesh.vertices, corners, standard_walk(mesh.vertices, corners)) else return
  start = mesh.triangles.size
  for slack in slacks {
    while cut_ears(edit mesh, edit outline, slack) {
      if outline.size < 3 {
        kept = if is_flat(mesh.vertices, corners) { List<u32>() } else { copy corners }
        mesh.polygons.push(Polygon { start, end: mesh.triangles.size, corners: kept })
        return
      }
    }
  }

  fail CrossesItself {}
}

// To a hundredth of a millimeter, so that it has the same shape however it's cut.
fn is_flat(vertices: [Vector], corners: [u32]) -> Bool {
  first = vertices[corners[0]]
  var area: Vector = Vec3.zero()
  for i in 2..corners.size {
    area += area_vector([first, vertices[corners[i - 1]], vertices[corners[i]]])
  }

  limit = 1e-5 * area.length()
  corners.all(corner => (vertices[corner] - first).dot(area).abs() <= limit)
}

// Cuts off the corners that it can, and says whether there were any. A corner is only tried again
// once a neighbor is gone, since a thin strip has so few ears that it takes a lap for each.
fn cut_ears(edit mesh: Mesh, edit outline: List<Corner>, slack: F64) -> Bool {
  size_before = outline.size
  for edit corner in outline { corner.is_tried = false }
  var at = 0, misses = 0
  while outline.size >= 3 and misses < outline.size {
    (previous, next) = (wrap(at - 1, outline.size), wrap(at + 1, outline.size))
    (a, b, c) = (outline[previous], outline[at], outline[next])
    if not b.is_tried and is_ear(outline, a.point, b.point, c.point, slack) {
      mesh.triangles.push([a.vertex, b.vertex, c.vertex])
      outline[previous].is_tried = false
      outline[next].is_tried = false
      _ = outline.remove(at)

      // This skips a corner, since a fan of slivers from one point could fill in a whole curve.
      at = wrap(at + 1, outline.size)
      misses = 0
    } else {
      outline[at].is_tried = true
      at = next
      misses += 1
    }
  }

  outline.size < size_before
}

// One way to go around a face, from the corner at `start`, with a `step` of 1 or -1.
pub data Walk { start: Int, step: Int }

pub inline fn Walk.vertex(self, corners: [u32], i: Int) -> u32 {
  corners[wrap(@start + @step * i, corners.size)]
}

// Brings back a position that's less than one lap outside 0..size, without a slow division.
inline fn wrap(at: Int, size: Size) -> Int {
  if at < 0 { at + size } else if at >= size { at - size } else { at }
}

inline fn sort_key(point: Vector) -> (F64, F64, F64) { (point.x, point.y, point.z) }

// The walk whose points sort first. A face that isn't quite flat gets its shape from where it's
// cut, so that mustn't depend on how a file happens to list it.
fn standard_walk(vertices: [Vector], corners: [u32]) -> Walk {
  var first = Walk { start: 0, step: 1 }
  for start, vertex in corners {
    if sort_key(vertices[vertex]) > sort_key(vertices[corners[first.start]]) { continue }
    for walk in [Walk { start, step: 1 }, Walk { start, step: -1 }] {
      if walk == first { continue }
      for i in 0..corners.size {
        (p, q) = (vertices[walk.vertex(corners, i)], vertices[first.vertex(corners, i)])
        if sort_key(p) < sort_key(q) { first = walk }
        if p != q { break }
      }
    }
  }

  first
}

type Corner { vertex: u32, point: Vec2<F64>, is_tried: Bool = false }

// Drops the axis that the face is most square to, so that its corners run counterclockwise.
// Returns none if they're all in a line.
fn flatten(vertices: [Vector], corners: [u32], walk: Walk) -> List<Corner>? {
  first = vertices[walk.vertex(corners, 0)]
  var area: Vector = Vec3.zero(), largest: Vector = Vec3.zero()
  for i in 2..corners.size {
    (previous, next) = (walk.vertex(corners, i - 1), walk.vertex(corners, i))
    piece = area_vector([first, vertices[previous], vertices[next]])
    area += piece
    if piece.length_squared() > largest.length_squared() { largest = piece }
  }

  if largest.length_squared() == 0.0 { return none }
  axis = largest.dominant_axis()  // The whole area won't do, since a bow tie's halves cancel out.
  mirror = 1.0.copysign(area.component(axis))
  List.filled_by(corners.size, i => {
    vertex = walk.vertex(corners, i)
    offset = vertices[vertex] - first
    point = vec2(offset.component((axis + 1) % 3) * mirror, offset.component((axis + 2) % 3))
    Corner { vertex, point }
  })
}

// How far `p` is to the left of the line from `a` to `b`, times the distance between those two.
fn turn(a: Vec2<F64>, b: Vec2<F64>, p: Vec2<F64>) -> F64 { (b - a).cross(p - a) }

// Whether the corner `b` can be cut off, which takes a triangle that's inside the outline, or is no
// thicker than the slack.
fn is_ear(outline: [Corner], a: Vec2<F64>, b: Vec2<F64>, c: Vec2<F64>, slack: F64) -> Bool {
  (ab, bc, ca) = ((b - a).length(), (c - b).length(), (a - c).length())
  if turn(a, b, c).abs() <= slack * max(ab, max(bc, ca)) { return true }
  if turn(a, b, c) < 0.0 { return false }

  center = (a + b + c) / 3.0
  var windings = 0
  for i, corner in outline {
    (p, q) = (corner.point, outline[wrap(i + 1, outline.size)].point)
    is_clear = max(turn(c, a, p), turn(c, a, q)) <= slack * ca
      or max(turn(a, b, p), turn(a, b, q)) <= slack * ab
      or max(turn(b, c, p), turn(b, c, q)) <= slack * bc
      or not splits(p, q, [a, b, c], slack)
    if not is_clear { return false }
    if p.y <= center.y < q.y and turn(p, q, center) > 0.0 { windings += 1 }
    if q.y <= center.y < p.y and turn(p, q, center) < 0.0 { windings -= 1 }
  }

  // No edge enters the triangle, but where a slit bends, all of it may be outside.
  windings > 0
}

// Whether the line through `p` and `q` has some of the points on each side, by more than the slack.
fn splits(p: Vec2<F64>, q: Vec2<F64>, points: [Vec2<F64>], slack: F64) -> Bool {
  limit = slack * (q - p).length()
  points.any(point => turn(p, q, point) > limit) and points.any(point => turn(p, q, point) < -limit)
}
