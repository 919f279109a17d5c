// Finds the balconies that seem to be marked inside their slabs, where no sun could reach them.
import ./balcony { Balcony }
import ./bins
import ./boxes { Tree }
import ./geometry { Vector, up }
import ./mesh { Mesh }
import ./shape { Shape, area_vector }

// In meters above the middle of a marked floor.
const lowest = 0.01
const highest = 0.3

// Reading decimals as floats moves a point by less than this, so what's written at a limit is in
// it.
const doubt = 1e-6

// For each balcony, the z of the highest face in either scene that's just above its middle.
pub fn faces_above(balconies: [Balcony], before: Mesh, after: Mesh) -> List<F64?> {
  middles = balconies.map(floor => floor.corner + (floor.along + floor.across) * 0.5)
  gaps = Tree.of(middles.size, i => {
    boxes.around([middles[i] + up * lowest, middles[i] + up * highest], doubt)
  })

  var heights = List.filled<F64?>(balconies.size, none)
  for hits in [hits_in(before, middles, gaps), hits_in(after, middles, gaps)] {
    hits.each_in(0, ((i, z)) => { heights[i] = max(heights[i] else z, z) })
  }

  heights
}

// One bin, with a floor's position and a face's z for each face that's just above a floor.
fn hits_in(scene: Mesh, middles: [Vector], gaps: Tree) -> bins.Bins<(Int, F64)> {
  bins.fill<(Int, F64)>(1, scene.triangles.size, (triangle, edit lists) => {
    shape = scene.shape(triangle)
    gaps.each_in(boxes.around(shape), i => {
      rise = rise_to(shape, middles[i]) else return
      if lowest - doubt <= rise <= highest + doubt { lists[0].push((i, middles[i].z + rise)) }
    })
  })
}

// How far a triangle is straight above a point. Its edges count, but an upright one is above
// nothing.
fn rise_to(shape: Shape, point: Vector) -> F64? {
  [a, b, c] = shape
  area = area_vector(shape)
  if area.z.abs() <= doubt * area.length() { return none }
  for (start, end) in [(a, b), (b, c), (c, a)] {
    edge = (end - start).xy()
    if edge.cross((point - start).xy()) * area.z.sign() < -doubt * edge.length() { return none }
  }

  (a - point).dot(area) / area.z
}
