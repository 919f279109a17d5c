// Finds the items that are near some place, without trying all of them.
import parallel
import vectors { vec3 }
import ./geometry { Vector }

// Its sides are along the axes.
pub data Extent { low: Vector, high: Vector }

// The smallest box that's at least `margin` past each of the points. There has to be one.
pub inline fn around(points: [Vector], margin: F64 = 0.0) -> Extent {
  var low = points[0], high = points[0]
  for point in points {
    low = low.min(point)
    high = high.max(point)
  }

  room = vec3(margin, margin, margin)
  Extent { low: low - room, high: high + room }
}

inline fn Extent.meets(self, other: Extent) -> Bool {
  @low.x <= other.high.x
    and @low.y <= other.high.y
    and @low.z <= other.high.z
    and other.low.x <= @high.x
    and other.low.y <= @high.y
    and other.low.z <= @high.z
}

// The root is the middle node. The nodes on each side of that are a tree in turn.
pub type Tree { nodes: List<Node> }

// `reach` holds this item's box and all of those below it.
type Node { item: Int, box: Extent, reach: Extent }

// The items are the numbers in 0..count.
pub fn Tree.of(count: Size, box_of: pure fn(Int) -> Extent) -> Tree {
  var nodes = parallel.filled_by(count, item => {
    box = box_of(item)
    Node { item, box, reach: box }
  })

  arrange(edit nodes)
  Tree { nodes }
}

fn arrange(edit nodes: [Node]) {
  if nodes.size < 2 { return }
  var low = nodes[0].box.low, high = nodes[0].box.high, highest_low = low
  for node in nodes {
    low = low.min(node.box.low)
    high = high.max(node.box.high)
    highest_low = highest_low.max(node.box.low)
  }

  axis = (highest_low - low).dominant_axis()
  nodes.sort_by(node => node.box.low.component(axis))
  middle = nodes.size / 2
  nodes[middle].reach = Extent { low, high }
  parallel.parts(
    edit nodes,
    [0, middle, middle + 1, nodes.size],
    (_, edit part) => arrange(edit part),
  )
}

// Any item whose box meets this one, and that's wanted.
pub fn Tree.find(self, box: Extent, is_wanted: fn(Int) -> Bool) -> Int? {
  search(@nodes, box, is_wanted)
}

// Visits each item whose box meets this one.
pub fn Tree.each_in(self, box: Extent, visit: fn(Int)) {
  _ = search(@nodes, box, item => {
    visit(item)
    false
  })
}

fn search(nodes: [Node], box: Extent, is_wanted: fn(Int) -> Bool) -> Int? {
  middle = nodes.size / 2
  root = try nodes.get(middle)
  if not root.reach.meets(box) { return none }
  if root.box.meets(box) and is_wanted(root.item) { return root.item }
  search(nodes[..middle], box, is_wanted) else search(nodes[middle + 1..], box, is_wanted)
}
