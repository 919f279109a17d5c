// Says whether a triangle lies wholly on a set of others, however those are cut.
import parallel
import ./geometry { Vector }

// In meters. Two files can round the same wall to places that are this far apart.
pub const slack = 0.02

// A little more is cut away than is searched, so that what's left can't find the same triangle.
const cut_margin = 1e-5

pub type Shape = [Vector; 3]

// A tree, whose root is the middle node. The nodes on each side of that are a tree in turn.
pub type Cover { nodes: List<Node> }

// The box from `low` to `high` holds this shape and all of those below it.
type Node { shape: Shape, low: Vector, high: Vector }

pub fn Cover.of(shapes: [Shape]) -> Cover {
  var nodes = shapes.filter_map(([a, b, c]) => {
    if (b - a).cross(c - a).normalize() is none { return none }
    Node { shape: [a, b, c], low: a.min(b).min(c) - slack, high: a.max(b).max(c) + slack }
  })

  arrange(edit nodes)
  Cover { nodes }
}

fn arrange(edit nodes: [Node]) {
  if nodes.size < 2 { return }
  var low = nodes[0].low, high = nodes[0].high, highest_low = low
  for node in nodes {
    low = low.min(node.low)
    high = high.max(node.high)
    highest_low = highest_low.max(node.low)
  }

  axis = (highest_low - low).dominant_axis()
  nodes.sort_by(node => node.low.component(axis))
  middle = nodes.size / 2
  nodes[middle] = Node { shape: nodes[middle].shape, low, high }
  parallel.parts(
    edit nodes,
    [0, middle, middle + 1, nodes.size],
    (_, edit part) => arrange(edit part),
  )
}

// Any shape that's within the slack of the point.
fn find(nodes: [Node], point: Vector) -> Shape? {
  middle = nodes.size / 2
  root = try nodes.get(middle)
  if point.max(root.low).min(root.high) != point { return none }
  if bounds_of(root.shape).all(bound => bound.excess(point) <= 0.0) { return root.shape }
  find(nodes[..middle], point) else find(nodes[middle + 1..], point)
}

// Cuts away one shape after another, until nothing is left or some point has none.
pub fn Cover.covers(self, shape: Shape) -> Bool {
  var pieces: List<List<Vector>> = [copy shape[..]]
  while pieces.pop() is some(piece) {
    var rest = piece, center = piece[0]
    for corner in piece { center += (corner - piece[0]) / F64(piece.size) }
    under = find(@nodes, center) else return false
    for bound in bounds_of(under) {
      if rest.all(corner => bound.excess(corner) <= cut_margin) { continue }
      pieces.push(clip(rest, corner => bound.excess(corner) - cut_margin))
      rest = clip(rest, corner => cut_margin - bound.excess(corner))
    }
  }

  true
}

// A plane that has all of a shape behind it. `outward` has a length of 1.
type Bound { origin: Vector, outward: Vector }

// How far a point is past the bound and its slack.
fn Bound.excess(self, point: Vector) -> F64 { (point - @origin).dot(@outward) - slack }

// Each face and edge has one. So has each corner, or a sharp one would stretch the slack far out.
fn bounds_of(shape: Shape) -> [Bound; 8] {
  [a, b, c] = shape
  normal = (b - a).cross(c - a).normalize_or_zero()
  (ab, bc, ca) =
    ((b - a).normalize_or_zero(), (c - b).normalize_or_zero(), (a - c).normalize_or_zero())
  [
    Bound { origin: a, outward: normal },
    Bound { origin: a, outward: -normal },
    Bound { origin: a, outward: ab.cross(normal) },
    Bound { origin: b, outward: bc.cross(normal) },
    Bound { origin: c, outward: ca.cross(normal) },
    Bound { origin: a, outward: (ca - ab).normalize_or_zero() },
    Bound { origin: b, outward: (ab - bc).normalize_or_zero() },
    Bound { origin: c, outward: (bc - ca).normalize_or_zero() },
  ]
}

// The part of a convex polygon where `height` is above zero.
fn clip(polygon: [Vector], height: fn(Vector) -> F64) -> List<Vector> {
  var part = List<Vector>()
  for i, corner in polygon {
    next = polygon[(i + 1) % polygon.size]
    (here, there) = (height(corner), height(next))
    if here > 0.0 { part.push(corner) }
    if (here > 0.0) != (there > 0.0) { part.push(corner.mix(next, here / (here - there))) }
  }

  part
}
