import random
import vectors { vec3 }
import ./blocks { Block, block, mesh_of, random_blocks, trace_ray }
import ./camera { camera_at }
import ./tracer { Panel, Site, jitter, mesh_of_panels }

fn view_of(scene: [Block], eye: Vector, target: Vector, width: Int, height: Int) -> View {
  View(camera_at(eye, target, 90.0, width, height), mesh_of(scene))
}

test "each pixel shows what a ray tracer finds there" (seed: u32) {
  var rng = random.new(seed)

  // The slab passes under the eye and behind it, so it's cut by the near plane.
  slab = Block { low: vec3(-200.0, -200.0, -1.0), high: vec3(200.0, 200.0, 0.0) }
  scene = random_blocks(edit rng, 8) + [slab]
  eye = vec3(rng.normal(), rng.normal(), 1.0 + 20.0 * rng.float())
  if trace_ray(scene, eye, up, 0.1) == 0.0 { return }  // The tracer can't see out of a block.
  view = view_of(scene, eye, eye + vec3(rng.normal(), rng.normal(), 0.3 * rng.normal()), 9, 19)
  for i in 0..view.pixel_count() {
    ray = view.camera.ray(i % 9, i / 9)
    if trace_ray(scene, eye, ray) is some(depth) {
      surface = view.surface(i) else panic("pixel {i} is a hole")
      expect (surface.point - (eye + ray * depth)).length() < 1e-6
      expect trace_ray(scene, surface.point + surface.normal * 1e-5, -ray) != 0.0
    } else {
      expect view.surface(i).map(surface => surface.point.z.is_near(-1.0, 1e-6)) != false
    }
  }
}

test "the picture has the sky at the top, the east on the right and the ground below" {
  view = view_of([block(2.0, 10.0, 9.0, 30.0)], vec3(0.0, 0.0, 8.0), vec3(0.0, 1.0, 8.0), 2, 2)
  expect view.surface(0) is none
  wall = view.surface(1) else panic("expected the wall")
  offset = vec3(raster.grid_offset.x, 0.0, -raster.grid_offset.y)
  expect (wall.point - vec3(5.0, 10.0, 13.0) - offset * 10.0).length() < 1e-9
    and wall.normal.y == -1.0
  ground = view.surface(2) else panic("expected the ground")
  ray = vec3(-0.5, 1.0, -0.5) + offset
  expect (ground.point - (up - ray / ray.z) * 8.0).length() < 1e-9 and ground.normal == up
}

// What to look at, so that the center of a square picture's middle pixel is on the spot.
fn target_for(eye: Vector, spot: Vector, side: Int) -> Vector {
  var target = spot
  for _ in 0..9 {
    ray = view_of([], eye, target, side, side).camera.ray(side / 2, side / 2).normalize_or_zero()
    target += spot - eye - ray * (spot - eye).length()
  }

  target
}

test "a closed room has no cracks, even with its edges on pixels' centers" {
  target = each(vec3(0.0, 1.0, 5.0), vec3(1.0, 1.0, 5.0), vec3(0.0, 0.0, 9.0), vec3(5.0, 5.0, 10.0))
  eye = vec3(0.0, 0.0, 5.0)
  aim = each(target, target_for(eye, target, 33))
  view = view_of([block(-5.0, -5.0, 10.0, 10.0)], eye, aim, 33, 33)
  for i in 0..view.pixel_count() {
    surface = view.surface(i) else panic("pixel {i} is a hole")
    expect (surface.point - vec3(0.0, 0.0, 5.0)).max_abs_component().is_near(5.0, 1e-9)
  }
}

// The picture's one pixel looks at the spot. The only building is behind the viewer.
test "the bare ground is at the lowest vertex, and ends 20 km from the viewer" {
  (distance, is_ground) = each((3.0, true), (900.0, true), (19_990.0, true), (20_010.0, false))
  cellar = Block { low: vec3(0.0, -50.0, -4.0), high: vec3(9.0, -40.0, 5.0) }
  spot = vec3(0.6 * distance, 0.8 * distance, -4.0)
  eye = vec3(0.0, 0.0, 30.0)
  surface = view_of([cellar], eye, target_for(eye, spot, 1), 1, 1).surface(0)
  expect (surface is not none) == is_ground
  if surface is some(ground) {
    expect (ground.point - spot).length() < 1e-6 and ground.normal == up
  }
}

test "a viewer who's under the ground doesn't see it" {
  target = each(vec3(0.0, 9.0, 0.0), vec3(0.0, 9.0, -9.0))
  expect view_of([block(0.0, -50.0, 9.0, 9.0)], -up, target, 1, 1).surface(0) is none
}

test "points and lines change nothing in the view, wherever they are" (seed: u32) {
  var rng = random.new(seed)
  plain = mesh_of(random_blocks(edit rng, 3))
  var littered = copy plain
  for _ in 0..9 {
    first = u32(littered.vertices.size)
    start = vec3(rng.normal(), rng.normal(), rng.normal()).map(x => (x * 30.0).round())
    littered.vertices.extend([start, start + 1.0, start + 3.0])
    if rng.chance(0.5) {
      littered.triangles.push([first, first + 1, first + u32(rng.below(3))])
    }
  }

  camera = camera_at(vec3(0.0, -90.0, 9.0), up, 90.0, 19, 19)
  (expected, found) = (View(camera, plain), View(camera, littered))
  for i in 0..expected.pixel_count() { expect found.surface(i) == expected.surface(i) }
}

// The picture's one pixel looks at the spot, and beyond it at a floor that's 9 m lower.
test "a given ground hides what's beyond it, out to 20 km from the viewer" {
  (distance, z) = each((3.0, 2.0), (19_990.0, 2.0), (20_010.0, -7.0))
  floor = Block { low: vec3(-1e5, -1e5, -8.0), high: vec3(1e5, 1e5, -7.0) }
  eye = vec3(0.0, 0.0, 30.0)
  target = target_for(eye, vec3(0.6 * distance, 0.8 * distance, 2.0), 1)
  camera = camera_at(eye, target, 90.0, 1, 1)
  surface = View(camera, mesh_of([floor]), ground: 2.0).surface(0) else panic("it's a hole")
  expect surface.point.z.is_near(z, 1e-4)
}

// The two would look alike, so this asks which of them each pixel has.
test "a level face at just the ground's height is seen whole" (seed: u32, site: Site) {
  var rng = random.new(seed)
  center = site.center + jitter(edit rng)
  along = vec3(1.0 + rng.float(), rng.float(), 0.0) * 10.0.pow(1.0 + 5.0 * rng.float())
  across = up.cross(along)
  street = mesh_of_panels([Panel { corner: center - (along + across) * 0.5, along, across }])
  eye = center + jitter(edit rng) * 9.0 + up * 9.1
  camera = camera_at(eye, center, 90.0, 19, 19)
  (bare, found) = (View(camera, street, ground: -1e8), View(camera, street, ground: center.z))
  expect bare.surface(9 * 19 + 9) is not none
  for i, pixel in bare.pixels {
    if pixel.nearness > 0.0 { expect found.pixels[i] == pixel }
  }
}
