import random
import vectors { vec3 }

const window = Window { left: -6, right: 7, top: -5, bottom: 6 }

// The depths that were drawn in each cell.
fn draw(triangles: [Shape]) -> List<List<F64>> {
  var cells = List.filled(window.width() * window.height(), List<F64>())
  for corners in triangles {
    each_span(corners, window, span => {
      for i in 0..span.size {
        cells[span.row * window.width() + span.column + i].push(span.z + F64(i) * span.step)
      }
    })
  }

  cells
}

// In halves of a cell, so that corners and edges often fall exactly on centers.
type Half = Int where -20 <= it <= 20
type Spot = (Half, Half)

fn side(a: Spot, b: Spot, x: Int, y: Int) -> Int {
  (b.0 - a.0) * (y - a.1) - (b.1 - a.1) * (x - a.0)
}

fn slope_at(x: F64, y: F64) -> Vector { vec3(x, y, 3.0 * x - 2.0 * y + 5.0) }
fn corner_at(spot: Spot) -> Vector { slope_at(F64(spot.0) / 2.0, F64(spot.1) / 2.0) }

test "covers the centers inside a triangle, and none outside" (a: Spot, b: Spot, c: Spot) {
  cells = draw([[corner_at(a), corner_at(b), corner_at(c)]])
  for i, depths in cells {
    x = i % window.width() + window.left
    y = i / window.width() + window.top
    sides = [side(a, b, 2 * x, 2 * y), side(b, c, 2 * x, 2 * y), side(c, a, 2 * x, 2 * y)]
    if sides.all(s => s > 0) or sides.all(s => s < 0) { expect depths.size == 1 }
    if sides.any(s => s > 0) and sides.any(s => s < 0) { expect depths.is_empty() }
    expect depths.all(z => z.is_near(slope_at(F64(x), F64(y)).z, 1e-9))
  }
}

test "a sheet of triangles covers every cell exactly once" (seed: u32, is_on_centers: Bool) {
  var rng = random.new(seed), points = List<Vector>(), triangles = List<Shape>()
  for i in 0..25 {
    nudge = vec3(rng.float() * 2.0, rng.float() * 2.0, 0.0)
    corner = vec3(F64(i % 5 * 5 - 10), F64(i / 5 * 5 - 10), 0.0)
    points.push(corner + if is_on_centers { nudge.map(F64.floor) } else { nudge })
  }

  for i in 0..19 {
    if i % 5 == 4 { continue }
    triangles.push([points[i], points[i + 1], points[i + 6]])
    triangles.push([points[i], points[i + 5], points[i + 6]])
  }

  expect draw(triangles).all(depths => depths.size == 1)
}

test "a sliver's depths stay between its corners'" {
  width = each(F64.epsilon(), 3e-16, 1e-15, 1e-12)
  cells = draw([[vec3(1.0 - width, -9.0, 0.0), vec3(1.0 + width, 0.3, 50.0), vec3(1.0, 9.0, 9.0)]])
  expect cells.any(depths => not depths.is_empty())
  expect cells.all(depths => depths.all(z => 0.0 <= z <= 50.0))
}

test "an edge that's all but level leaves no gap" {
  rise = each(1e-9, 1e-300, 1e-320)
  corners = [vec3(-99.0, 0.0, 1.0), vec3(99.0, rise, 1.0)]
  above = [corners[0], corners[1], vec3(0.0, -99.0, 1.0)]
  below = [corners[0], corners[1], vec3(0.0, 99.0, 1.0)]
  expect draw([above, below]).all(depths => depths == [1.0])
}

expect window.within(vec3(-99.0, 0.5, 0.0), vec3(2.0, 3.5, 0.0))
  == Window { left: -6, right: 2, top: 1, bottom: 4 }

expect window.within(vec3(0.1, 0.0, 0.0), vec3(0.9, 3.0, 0.0)).is_empty()

test "a box's window has just the cells whose centers are in it" (low: Spot, high: Spot) {
  box = window.within(corner_at(low), corner_at(high))
  for y in window.top..window.bottom {
    for x in window.left..window.right {
      is_inside = low.0 <= 2 * x < high.0 and low.1 <= 2 * y < high.1
      expect box.overlaps(Window.cell(i16(x), i16(y))) == is_inside
    }
  }
}

test "an edge that's all but level crosses its row in the right place" {
  rise = each(1e-4, 1e-12)
  cells = draw([[vec3(-9.5, -rise, 1.0), vec3(10.5, rise, 1.0), vec3(-9.5, 4.0, 1.0)]])
  row = cells[-window.top * window.width()..][..window.width()]
  expect row.map(depths => depths.size) == [1, 1, 1, 1, 1, 1, 1, 0, 0, 0, 0, 0, 0]
}
