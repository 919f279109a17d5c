// A scene's buildings, as triangles. Both sides of a triangle are solid, so its winding is free.
import vectors { Vec2, Vec3, vec2 }
import ./geometry { Vector }

// Three positions in a mesh's `vertices`.
pub type Triangle = [u32; 3]

pub data Mesh { vertices: List<Vector> = [], triangles: List<Triangle> = [] }

// A triangle's corners, from a mesh's vertices or from a copy of them in another frame.
pub inline fn corners_of(triangle: Triangle, vertices: [Vector]) -> [Vector; 3] {
  [vertices[triangle[0]], vertices[triangle[1]], vertices[triangle[2]]]
}

pub type CrossesItself {}

// Cuts a flat polygon into triangles, and adds them. It may be concave, as an L-shaped roof is,
// where a fan of triangles would shade the courtyard too.
pub fn Mesh.add_face(edit self, corners: [u32]) {
  require corners.size >= 3

  if corners is [a, b, c] {
    @triangles.push([a, b, c])
    return
  }

  // A face that has no area can't be seen or cast a shadow.
  var outline = flatten(@vertices, in_standard_order(@vertices, corners)) else return
  while outline.size >= 3 {
    if not @cut_ears(edit outline) { fail CrossesItself {} }
  }
}

// Cuts off the corners that it can, and says whether there were any. A corner is only tried again
// once a neighbor is gone, since a thin strip has so few ears that it takes a lap for each.
fn Mesh.cut_ears(edit self, edit outline: List<Corner>) -> Bool {
  size_before = outline.size
  for edit corner in outline { corner.is_tried = false }
  var at = 0, misses = 0
  while outline.size >= 3 and misses < outline.size {
    (previous, next) = (wrap(at - 1, outline.size), wrap(at + 1, outline.size))
    (a, b, c) = (outline[previous], outline[at], outline[next])
    if not b.is_tried and is_ear(outline, a.point, b.point, c.point) {
      @triangles.push([a.vertex, b.vertex, c.vertex])
      outline[previous].is_tried = false
      outline[next].is_tried = false
      _ = outline.remove(at)
      at = wrap(at, outline.size)
      misses = 0
    } else {
      outline[at].is_tried = true
      at = next
      misses += 1
    }
  }

  outline.size < size_before
}

// One way to go around a face, from the corner at `start`, with a `step` of 1 or -1.
type Walk { start: Int, step: Int }

inline fn Walk.vertex(self, corners: [u32], i: Int) -> u32 {
  corners[wrap(@start + @step * i, corners.size)]
}

// Brings back a position that's less than one lap outside 0..size, without a slow division.
inline fn wrap(at: Int, size: Size) -> Int {
  if at < 0 { at + size } else if at >= size { at - size } else { at }
}

inline fn sort_key(point: Vector) -> (F64, F64, F64) { (point.x, point.y, point.z) }

// Lists the corners by the walk whose points sort first. A face that isn't quite flat gets its
// shape from where it's cut, so that mustn't depend on how a file happens to list it.
fn in_standard_order(vertices: [Vector], corners: [u32]) -> List<u32> {
  var first = Walk { start: 0, step: 1 }
  for start, vertex in corners {
    if sort_key(vertices[vertex]) > sort_key(vertices[corners[first.start]]) { continue }
    for walk in [Walk { start, step: 1 }, Walk { start, step: -1 }] {
      if walk == first { continue }
      for i in 0..corners.size {
        (p, q) = (vertices[walk.vertex(corners, i)], vertices[first.vertex(corners, i)])
        if sort_key(p) < sort_key(q) { first = walk }
        if p != q { break }
      }
    }
  }

  List.filled_by(corners.size, i => first.vertex(corners, i))
}

type Corner { vertex: u32, point: Vec2<F64>, is_tried: Bool = false }

// Drops the axis that the face is most square to, so that its corners run counterclockwise.
// Returns none if they're all in a line.
fn flatten(vertices: [Vector], corners: [u32]) -> List<Corner>? {
  first = vertices[corners[0]]
  var area: Vector = Vec3.zero(), largest: Vector = Vec3.zero()
  for i in 2..corners.size {
    piece = (vertices[corners[i - 1]] - first).cross(vertices[corners[i]] - first)
    area += piece
    if piece.length_squared() > largest.length_squared() { largest = piece }
  }

  if largest.length_squared() == 0.0 { return none }
  axis = largest.dominant_axis()  // The whole area won't do, since a bow tie's halves cancel out.
  mirror = 1.0.copysign(area.component(axis))
  corners.map(vertex => {
    offset = vertices[vertex] - first
    point = vec2(offset.component((axis + 1) % 3) * mirror, offset.component((axis + 2) % 3))
    Corner { vertex, point }
  })
}

// In square meters. Corners that were drawn in a line are seldom exactly in one after rounding.
const negligible_area = 1e-7

fn turn(a: Vec2<F64>, b: Vec2<F64>, c: Vec2<F64>) -> F64 { (b - a).cross(c - a) }

// Whether the corner `b` can be cut off, which takes a triangle that's wholly inside the outline.
fn is_ear(outline: [Corner], a: Vec2<F64>, b: Vec2<F64>, c: Vec2<F64>) -> Bool {
  if turn(a, b, c).abs() <= negligible_area { return true }
  turn(a, b, c) > 0.0 and not outline.any(corner => {
    p = corner.point
    p != a
      and p != b
      and p != c
      and min(turn(a, b, p), min(turn(b, c, p), turn(c, a, p))) >= -negligible_area
  })
}
