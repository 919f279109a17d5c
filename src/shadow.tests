import random { Rng }
import ./blocks { Block, block, mesh_of, random_blocks, trace_ray }
import ./geometry { up }
import ./tracer { Panel, Site, Tracer, jitter, mesh_of_panels, random_panels }

type Azimuth = Int where 0 <= it <= 360
type Altitude = Int where 1 <= it <= 90

const viewer: Vector = vec3(0.0, 0.0, 1.5)

fn sun_at(azimuth: Int, altitude: Int) -> Sun {
  Sun { azimuth: F64(azimuth), altitude: F64(altitude) }
}

fn level_at(x: F64, y: F64, z: F64 = 0.0) -> Surface {
  Surface { point: vec3(x, y, z), normal: up }
}

fn survey(maps: Maps, surfaces: [Surface], before: Mesh, after: Mesh) -> List<Exposure> {
  maps.plan(u32(surfaces.size), i => surfaces[i]).compare(before, after)
}

// Level points at all distances from the viewer, so that they fall in several maps.
fn random_surfaces(edit rng: Rng) -> List<Surface> {
  List.filled_by(60, _ => {
    reach = 160.0 * rng.float()
    level_at((rng.float() - 0.5) * reach, (rng.float() - 0.5) * reach, rng.float() * 10.0)
  })
}

test "agrees with a ray tracer, except within two texels of a shadow's edge" (
  seed: u32,
  azimuth: Azimuth,
  altitude: Altitude,
) {
  var rng = random.new(seed)
  scene = random_blocks(edit rng, 6)
  sun = sun_at(azimuth, altitude)
  maps = Maps(sun, viewer, 512)
  surfaces = random_surfaces(edit rng)
  for i, found in survey(maps, surfaces, Mesh {}, mesh_of(scene)) {
    point = surfaces[i].point
    margin = 2.0 * maps.texel_width_at(surfaces[i])
    if trace_ray(scene, point, sun.direction(), margin) is none { expect found == :always_lit }
    if trace_ray(scene, point, sun.direction(), -margin) is not none {
      expect found == :newly_shaded
    }
  }
}

test "building never gives sun, and demolishing never takes it" (
  seed: u32,
  azimuth: Azimuth,
  altitude: Altitude,
) {
  var rng = random.new(seed)
  scene = random_blocks(edit rng, 6)
  (few, all) = (mesh_of(scene[3..]), mesh_of(scene))
  maps = Maps(sun_at(azimuth, altitude), viewer, 64)
  surfaces = random_surfaces(edit rng)
  expect not survey(maps, surfaces, few, all).has(:newly_lit)
  expect not survey(maps, surfaces, all, few).has(:newly_shaded)
}

test "the same buildings in another order show no change" (seed: u32, azimuth: Azimuth) {
  var rng = random.new(seed)
  scene = random_blocks(edit rng, 6)
  maps = Maps(sun_at(azimuth, 30), viewer, 64)
  found = survey(maps, random_surfaces(edit rng), mesh_of(scene), mesh_of(scene.reversed()))
  expect found.all(sample => sample is :always_lit | :always_shaded)
}

test "a flat surface doesn't shade itself, at any tilt" (
  seed: u32,
  azimuth: Azimuth,
  altitude: Altitude,
) {
  var rng = random.new(seed)
  sun = sun_at(azimuth, altitude)
  normal = vec3(rng.normal(), rng.normal(), rng.normal()).normalize() else return
  plane = Frame.looking(vec3(3.0, 4.0, 5.0), normal)
  corners = [vec3(-900.0, -900.0, 0.0), vec3(900.0, -900.0, 0.0), vec3(0.0, 900.0, 0.0)]
  sheet = Mesh {
    vertices: corners.map(corner => plane.origin + plane.world_direction(corner)),
    triangles: [[0, 1, 2]],
  }

  surfaces = random_surfaces(edit rng).map(surface => {
    offset = plane.world_direction(vec3(surface.point.x, surface.point.y, 0.0))
    Surface { point: plane.origin + offset, normal }
  })

  expected: Exposure = if normal.dot(sun.direction()) > 0.0 { :always_lit } else { :always_shaded }
  maps = Maps(sun, viewer, each(64, 16384))
  expect survey(maps, surfaces, Mesh {}, sheet).all(found => found == expected)
}

test "a tower shades the viewer from any side, however far away it is" {
  distance = each(30.0, 3e3, 3e7)
  azimuth = each(0, 90, 180, 225)
  sun = sun_at(azimuth, 45)
  foot = sun.direction() * (distance * 2.0.sqrt())
  tower = mesh_of([block(foot.x - 5.0, foot.y - 5.0, 10.0, 2.0 * distance)])
  found =
    survey(Maps(sun, viewer, 256), [level_at(0.0, 0.0), level_at(30.0, -30.0)], Mesh {}, tower)
  expect found == [:newly_shaded, :always_lit]
}

test "a pole that only the finest map can show shades what's near the viewer" {
  pole = mesh_of([block(0.0, -3.0, 0.2, 9.0), block(500.0, -3.0, 0.2, 9.0)])
  surfaces = [level_at(0.1, 0.0), level_at(0.3, 0.0), level_at(500.1, 0.0)]
  expect survey(Maps(sun_at(180, 45), viewer, 256), surfaces, Mesh {}, pole)
    == [:newly_shaded, :always_lit, :always_lit]
}

test "no light leaks under a roof at the seams between maps and strips" {
  roof = mesh_of([Block { low: vec3(-99.0, -99.0, 9.0), high: vec3(99.0, 99.0, 10.0) }])
  surfaces = List.filled_by(41 * 41, i => level_at(F64(i % 41 - 20), F64(i / 41 - 20)))
  found = survey(Maps(sun_at(each(0, 45), each(90, 60)), viewer, 64), surfaces, roof, Mesh {})
  expect found.all(sample => sample == :newly_lit)
}

// Under a sun that's overhead, the finest map ends 8 m east of the viewer, and its texels are 25
// cm.
test "a lift that leaves the finest map is made again for the next one" {
  (x, expected) = each((7.8, 0.25), (7.9, 0.5), (8.1, 0.5))
  slope = Surface { point: vec3(x, 0.0, 0.0), normal: vec3(0.8, 0.0, 0.6) }
  expect Maps(sun_at(0, 90), viewer, 64).texel_width_at(slope) == expected
}

// A point on the ground and a tile above it, both at the center of a texel under an overhead sun.
// The tile is a fifth of the texel wide, so it shades nothing else. `x` and `y` are the point's
// place in texels, and the maps are as README.md describes them.
fn point_and_tile(size: Int, level: Int, x: Int, y: Int) -> (Surface, Block) {
  texel = 16.0 * F64(1 << level) / F64(size)
  center = vec3(F64(x) + 0.5, F64(y) + 0.5, 0.0) * texel
  tile = Block {
    low: center + vec3(-0.1, -0.1, 3.0) * texel,
    high: center + vec3(0.1, 0.1, 4.0) * texel,
  }

  (Surface { point: center, normal: up }, tile)
}

test "a caster that's only over the outermost texel of a map isn't dropped" {
  size = each(64, 1024, 16384)
  (first, last) = (-size / 2, size / 2 - 1)
  (x, y) = each((first, 0), (last, 0), (0, first), (0, last), (first, first), (last, last))
  pairs = List.filled_by(24, level => point_and_tile(size, level, x, y))
  tiles = mesh_of(pairs.map(pair => pair.1))
  found = survey(Maps(sun_at(0, 90), viewer, size), pairs.map(pair => pair.0), Mesh {}, tiles)
  expect found == List.filled(24, Exposure.newly_shaded)
}

test "every texel shows the tile that's over its center, and no other" {
  level = each(0, 3)
  var rng = random.new(level), surfaces = List<Surface>(), tiles = List<Block>()
  var expected = List<Exposure>()
  for y in -32..32 {
    for x in -32..32 {
      is_in_finer_map = level > 0 and -16 <= x < 16 and -16 <= y < 16
      if is_in_finer_map { continue }
      (surface, tile) = point_and_tile(64, level, x, y)
      has_tile = rng.chance(0.5)
      surfaces.push(surface)
      if has_tile { tiles.push(tile) }
      expected.push(if has_tile { :newly_shaded } else { :always_lit })
    }
  }

  expect survey(Maps(sun_at(0, 90), viewer, 64), surfaces, Mesh {}, mesh_of(tiles)) == expected
}

// Surfaces that face any way, where a slip is likeliest to show: on the panels, just behind them,
// and around the edges of their shadows.
fn awkward_surfaces(edit rng: Rng, tracer: Tracer, panels: [Panel]) -> List<Surface> {
  List.filled_by(240, i => {
    panel = panels[rng.below(panels.size)]
    (inside, end) = (rng.float(), F64(rng.below(2)))
    if i % 4 == 0 {
      return Surface {
        point: panel.at(inside, rng.float()),
        normal: panel.normal() * (2.0 * end - 1.0),
      }
    }

    start = match i % 4 {
      1 => panel.at(inside, rng.float())
      2 => panel.at(inside, end)
      else => panel.at(end, inside)
    }

    behind = rng.float() * tracer.depth_bound_at(start) * if i % 4 == 1 { 3.0 } else { 30.0 }
    point = start - tracer.toward_sun * behind + jitter(edit rng) * (3.0 * tracer.texel_at(start))
    normal = jitter(edit rng).normalize() else up
    Surface { point, normal: normal * normal.dot(tracer.toward_sun).sign() }
  })
}

// Checks a random scene, and returns what the tracer said of each surface.
fn check_panels(edit rng: Rng, sun: Sun, size: MapSize, site: Site, standoff: F64) -> List<Bool?> {
  reach = 5.0 * 100.0.pow(rng.float())
  eye = site.center + jitter(edit rng) * reach + sun.direction() * standoff
  (maps, tracer) = (Maps(sun, eye, size), Tracer(sun, eye, size))
  panels = random_panels(edit rng, site.center, reach, 4)
  surfaces = awkward_surfaces(edit rng, tracer, panels)
  verdicts = surfaces.map(surface => tracer.is_lit(panels, surface))
  for i, found in survey(maps, surfaces, mesh_of_panels(panels), mesh_of_panels(panels)) {
    if verdicts[i] is some(is_lit) { expect (found == :always_lit) == is_lit }
    point = surfaces[i].point
    expect tracer.texel_at(point, -1e-3)
      <= maps.texel_width_at(surfaces[i])
      <= tracer.texel_at(point)
  }

  verdicts
}

// A viewer who's far along the light keeps the fine maps on the scene, but makes its depths large.
test "every answer is within the bound, at any tilt, place, depth and map size" (
  seed: u32,
  azimuth: Azimuth,
  altitude: Altitude,
  site: Site,
) {
  var rng = random.new(seed)
  sun = Sun {
    azimuth: F64(azimuth),
    altitude: if rng.chance(0.1) { rng.float() + 1e-3 } else { F64(altitude) },
  }

  standoff = if rng.chance(0.5) { 0.0 } else { 1e7.pow(rng.float()) * (rng.float() - 0.5).sign() }
  _ = check_panels(edit rng, sun, 64 << rng.below(9), site, standoff)
}

test "the tracer settles most of the awkward surfaces, both ways" {
  var rng = random.new(1)
  verdicts = check_panels(edit rng, sun_at(200, 35), each(64, 16384), :map_grid, each(0.0, 1e6))
  expect verdicts.count(verdict => verdict == true) >= 40
  expect verdicts.count(verdict => verdict == false) >= 40
}

// The texels are 1 mm, and an F32's steps are from 0.03 mm to 1 m at these depths.
test "far along the light, a slope doesn't shade itself, and an awning shades it" {
  distance = each(500.0, -3e4, 1e7)
  sun = sun_at(200, 35)
  slope = Panel {
    corner: vec3(-3.0, -3.0, -1.0),
    along: vec3(6.0, 0.0, 0.5),
    across: vec3(0.0, 6.0, 1.5),
  }

  gap = 0.0015 + 2e-6 * distance.abs()
  awning = Panel { ..slope, corner: slope.corner + sun.direction() * gap }
  surfaces = List.filled_by(400, i => {
    Surface {
      point: slope.at(F64(i % 20 + 1) / 21.0, F64(i / 20 + 1) / 21.0),
      normal: slope.normal(),
    }
  })

  maps = Maps(sun, sun.direction() * distance, 16384)
  found = survey(maps, surfaces, mesh_of_panels([slope]), mesh_of_panels([slope, awning]))
  expect found.all(sample => sample == :newly_shaded)
}

test "a wall that's edge-on to the sun is shaded on both sides" {
  (azimuth, normal) = each((180, vec3(1.0, 0.0, 0.0)), (90, vec3(0.0, 1.0, 0.0)))
  sides = [Surface { point: up, normal }, Surface { point: up, normal: -normal }]
  expect survey(Maps(sun_at(azimuth, 30), viewer, 64), sides, Mesh {}, Mesh {})
    == [:always_shaded, :always_shaded]
}

// Only a point at the very limit of a shadow shows a change in rounding. So this closes in on that
// limit from both sides, along the light through a panel.
test "a surface's answer doesn't depend on what else is looked up" (
  seed: u32,
  azimuth: Azimuth,
  altitude: Altitude,
  site: Site,
) {
  var rng = random.new(seed)
  sun = sun_at(azimuth, altitude)
  reach = 5.0 * 100.0.pow(rng.float())
  maps = Maps(sun, site.center + jitter(edit rng) * reach, 64 << rng.below(4))
  panels = random_panels(edit rng, site.center, reach, 1)
  scene = mesh_of_panels(panels)
  middle = Surface { point: panels[0].at(0.5, 0.5), normal: sun.direction() }
  var lit = Surface { ..middle, point: middle.point + sun.direction() * reach }
  var shaded = Surface { ..middle, point: middle.point - sun.direction() * reach }
  for _ in 0..32 {
    halfway = Surface { ..middle, point: lit.point.mix(shaded.point, 0.5) }
    if survey(maps, [halfway], scene, scene) == [:always_lit] {
      lit = halfway
    } else {
      shaded = halfway
    }
  }

  others = List.filled_by(200, _ => {
    Surface { ..middle, point: middle.point + jitter(edit rng) * (0.3 * reach) }
  })

  for surface in [lit, shaded] {
    alone = survey(maps, [surface], scene, scene)
    expect survey(maps, others + [surface], scene, scene).last_items(1) == alone
  }
}
