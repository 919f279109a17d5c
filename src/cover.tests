import random { Rng }
import vectors { vec3 }
import ./exports { cut_up, to_centimeters }
import ./tracer { Panel, Site, jitter }

// A square at any tilt, from 8 to 80 m wide.
fn random_square(edit rng: Rng, site: Site) -> Panel {
  along = jitter(edit rng).normalize_or_zero() * (8.0 + 72.0 * rng.float())
  across = along.cross(jitter(edit rng)).normalize_or_zero() * along.length()
  Panel { corner: site.center + jitter(edit rng), along, across }
}

// Cuts it into a grid of triangles.
fn tiles_of(edit rng: Rng, panel: Panel) -> List<Shape> {
  cut_up(edit rng, [panel], 8).flat_map(face => {
    List.filled_by<Shape>(face.size - 2, i => [face[0], face[i + 1], face[i + 2]])
  })
}

fn rounded(shape: Shape) -> Shape {
  [to_centimeters(shape[0]), to_centimeters(shape[1]), to_centimeters(shape[2])]
}

test "a wall covers itself, however it's cut, and if it's rounded to centimeters" (
  seed: u32,
  site: Site,
) {
  var rng = random.new(seed)
  wall = random_square(edit rng, site)
  cover = Cover.of(tiles_of(edit rng, wall).map(rounded))
  for tile in tiles_of(edit rng, wall) { expect cover.covers(tile) and cover.covers(rounded(tile)) }
}

test "a wall with a tile missing doesn't cover the whole" (seed: u32, site: Site) {
  var rng = random.new(seed)
  wall = random_square(edit rng, site)
  var tiles = tiles_of(edit rng, wall)
  missing = tiles.remove(rng.below(tiles.size))
  cover = Cover.of(tiles)
  expect not cover.covers(missing) and tiles.all(tile => cover.covers(tile))
  expect not tiles_of(edit rng, wall).all(tile => cover.covers(tile))
}

test "a wall doesn't cover one that's moved by 3 cm" (seed: u32, site: Site) {
  var rng = random.new(seed)
  wall = random_square(edit rng, site)
  way = each(wall.normal(), wall.along, wall.across).normalize_or_zero() * each(0.03, -0.03)
  cover = Cover.of(tiles_of(edit rng, wall))
  expect not tiles_of(edit rng, Panel { ..wall, corner: wall.corner + way })
    .all(tile => cover.covers(tile))
}

test "a sliver covers nothing past its tip, and a line covers nothing at all" {
  (start, end) = (vec3(0.0, 0.0, 0.0), vec3(9.0, 0.0, 0.0))
  sliver = [start, end, vec3(0.0, 0.001, 0.0)]
  expect Cover.of([sliver]).covers(sliver)
  expect not Cover.of([sliver]).covers([start, end * 1.01, sliver[2]])
  expect not Cover.of([[start, end, end * 0.5]]).covers(sliver)
  expect not Cover.of([]).covers(sliver)
}

fn area_of(shapes: [Shape]) -> F64 {
  var total = 0.0
  for [a, b, c] in shapes { total += (b - a).cross(c - a).length() / 2.0 }
  total
}

fn parts_of(edit rng: Rng, panel: Panel, beside: Panel) -> List<Shape> {
  cover = Cover.of(tiles_of(edit rng, beside))
  tiles_of(edit rng, panel).flat_map(tile => cover.parts_beside(tile))
}

// The other wall is slid by half its width, so half of it is beside the first.
test "just the overlap of two walls is beside the other, if they're a little apart" (
  seed: u32,
  site: Site,
) {
  var rng = random.new(seed)
  wall = random_square(edit rng, site)
  (gap, share) = each((0.0, 0.0), (0.001, 0.5), (-0.019, 0.5), (0.021, 0.0), (-0.021, 0.0))
  other = Panel { ..wall, corner: wall.at(0.5, 0.0) + wall.normal() * gap }
  parts = parts_of(edit rng, other, wall)
  expect (area_of(parts) - share * wall.along.length_squared()).abs() < 1e-3
  for [a, _, _] in parts {
    expect ((a - wall.corner).dot(wall.normal()) - gap).abs() < 1e-6
  }
}

test "a wall that cuts through another isn't beside it" (seed: u32, site: Site) {
  var rng = random.new(seed)
  wall = random_square(edit rng, site)
  across = wall.across + wall.normal() * (wall.across.length() * each(0.2, 1.0, 99.0))
  other = Panel { corner: wall.at(0.0, 0.5) - across * 0.5, along: wall.along, across }
  expect parts_of(edit rng, other, wall).is_empty()
}
