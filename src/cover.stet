// Says how much of a triangle lies on a set of others, however those are cut or rounded.
import ./boxes { Tree }
import ./geometry { Vector, file_tolerance }
import ./shape { Shape, are_parallel, area_vector, has_area, normal_of }

// A little more is cut away than is searched, so that what's left can't find the same triangle.
const cut_margin = 1e-5

// In meters. Surfaces that are closer than this can't shade each other, even in the finest map.
const flush = 1e-5

pub type Cover { shapes: List<Shape>, tree: Tree }

pub fn Cover.of(shapes: [Shape]) -> Cover {
  solid = shapes.filter(has_area)
  Cover { tree: Tree.of(solid.size, i => boxes.around(solid[i], file_tolerance)), shapes: solid }
}

// Any shape that's within the tolerance of the point.
pub fn Cover.shape_at(self, point: Vector) -> Shape? {
  found = try @tree.find(boxes.around([point]), i => {
    not is_past_an_edge(@shapes[i], point)
      and bounds_of(@shapes[i]).all(bound => bound.excess(point) <= 0.0)
  })

  @shapes[found]
}

// A long sliver's box holds many points that it doesn't. This rules most out with no square root.
inline fn is_past_an_edge(shape: Shape, point: Vector) -> Bool {
  [a, b, c] = shape
  area = area_vector(shape)
  [(a, b), (b, c), (c, a)].any(((start, end)) => {
    outward = (end - start).cross(area)
    past = (point - start).dot(outward)
    past * past.abs() > file_tolerance * file_tolerance * outward.length_squared()
  })
}

// Whether any shape has a corner within `reach` of the point. That's at most the tolerance.
pub fn Cover.has_corner(self, point: Vector, reach: F64) -> Bool {
  @tree.find(
    boxes.around([point]),
    i => @shapes[i].any(corner => (corner - point).length() <= reach),
  ) is not none
}

// Cuts away one shape after another, until nothing is left or some point has none.
pub fn Cover.covers(self, shape: Shape) -> Bool {
  var pieces: List<List<Vector>> = [copy shape[..]]
  while pieces.pop() is some(piece) {
    var rest = piece, center = piece[0]
    for corner in piece { center += (corner - piece[0]) / F64(piece.size) }
    under = @shape_at(center) else return false
    for bound in bounds_of(under) {
      if rest.all(corner => bound.excess(corner) <= cut_margin) { continue }
      pieces.push(clip(rest, corner => bound.excess(corner) - cut_margin))
      rest = clip(rest, corner => cut_margin - bound.excess(corner))
    }
  }

  true
}

// The parts of a triangle that are straight in front of the cover or behind it, within the
// tolerance. What's flush with the cover, or only cuts through it, is left out.
pub fn Cover.parts_beside(self, shape: Shape) -> List<Shape> {
  var parts = List<Shape>()
  @tree.each_in(boxes.around(shape), i => {
    under = @shapes[i]
    normal = normal_of(under)
    if is_flush(shape, under[0], normal) or not are_parallel(shape, under) { return }
    var part: List<Vector> = copy shape[..]
    for k, start in under {
      inward = normal.cross(under[(k + 1) % 3] - start)
      part = clip(part, corner => (corner - start).dot(inward))
    }

    for way in [normal, -normal] {
      part = clip(part, corner => file_tolerance - (corner - under[0]).dot(way))
    }

    if is_flush(part, under[0], normal) { return }
    for k in 2..part.size { parts.push([part[0], part[k - 1], part[k]]) }
  })

  parts
}

fn is_flush(points: [Vector], origin: Vector, normal: Vector) -> Bool {
  points.all(point => (point - origin).dot(normal).abs() <= flush)
}

// A plane that has all of a shape behind it. `outward` has a length of 1.
type Bound { origin: Vector, outward: Vector }

// How far a point is past the bound and its tolerance.
fn Bound.excess(self, point: Vector) -> F64 { (point - @origin).dot(@outward) - file_tolerance }

// Each face and edge has one. So has each corner, or a sharp one would reach far past its tip.
fn bounds_of(shape: Shape) -> [Bound; 8] {
  [a, b, c] = shape
  normal = normal_of(shape)
  (ab, bc, ca) =
    ((b - a).normalize_or_zero(), (c - b).normalize_or_zero(), (a - c).normalize_or_zero())
  [
    Bound { origin: a, outward: normal },
    Bound { origin: a, outward: -normal },
    Bound { origin: a, outward: ab.cross(normal) },
    Bound { origin: b, outward: bc.cross(normal) },
    Bound { origin: c, outward: ca.cross(normal) },
    Bound { origin: a, outward: (ca - ab).normalize_or_zero() },
    Bound { origin: b, outward: (ab - bc).normalize_or_zero() },
    Bound { origin: c, outward: (bc - ca).normalize_or_zero() },
  ]
}

// The part of a convex polygon where `height` is above zero.
fn clip(polygon: [Vector], height: fn(Vector) -> F64) -> List<Vector> {
  var part = List<Vector>()
  for i, corner in polygon {
    next = polygon[(i + 1) % polygon.size]
    (here, there) = (height(corner), height(next))
    if here > 0.0 { part.push(corner) }
    if (here > 0.0) != (there > 0.0) { part.push(corner.mix(next, here / (here - there))) }
  }

  part
}
