import random { Rng }
import vectors { vec3 }
import ./balcony
import ./blocks { Block, block, mesh_of, random_blocks }
import ./camera { camera_at }
import ./colors { name_of }
import ./geometry { Vector, up }
import ./picture
import ./png { Rgb }
import ./raster { grid_offset }
import ./shadow { Surface }
import ./tracer { Panel, Site, Tracer, first_hit, jitter, mesh_of_panels, random_panels }

const noon = Sun { azimuth: 180.0, altitude: 45.0 }

// A balcony that's 4 m square, just north of the viewer.
fn study_of(before: [Block], after: [Block], target: Vector) -> Study {
  camera = camera_at(vec3(0.0, 0.0, 8.0), target, 90.0, 4, 4)
  marked = balcony.parse("a -2,1,0 2,1,0 2,5,0") catch _ { panic("it's valid") }
  Study {
    before: mesh_of(before),
    after: mesh_of(after),
    view: View(camera, mesh_of(after)),
    samples: balcony.sample(marked, 1.0) catch _ { panic("it's small") },
    map_size: 256,
  }
}

// From above, the pixels are on the ground at -6, -2, 2 and 6 m each way. Both buildings are out of
// the picture, to the south. Each shades one half of it, and the old one only as far as y = 0.
fn redevelopment(target: Vector) -> Study {
  study_of([block(-20.0, -40.0, 20.0, 20.0)], [block(0.0, -40.0, 20.0, 90.0)], target)
}

test "buildings outside the view shade it, and the change is colored" {
  study = redevelopment(vec3(0.0, 0.0, 0.0))
  colors = picture.paint(study.view, noon, study.under(noon).pixels)
  expect colors.chunks(4).map(row => row.map(color => name_of(color).name).join(" "))
    == ["cream cream red red", "cream cream red red", "gold gold red red", "gold gold red red"]
  expect Set.of(colors) == Set.of<Rgb>([[240, 232, 216], [200, 50, 70], [249, 203, 29]])
}

test "a balcony's counts are the same wherever the viewer looks" {
  target = each(vec3(0.0, 3.0, 0.0), vec3(0.0, -9.0, 8.0), vec3(0.0, 0.0, 99.0))
  expect redevelopment(target).under(noon).findings
    == [Finding { tally: Tally { always_lit: 8, newly_shaded: 8 }, texel_width: 0.0625 }]
}

test "a wall that faces away from the sun isn't blamed on the tower" {
  study = study_of([], [block(-50.0, -105.0, 100.0, 90.0)], vec3(0.0, -9.0, 8.0))
  expect study.under(noon).pixels.all(pixel => pixel == :always_shaded)
}

const columns = 20
const rows = 17  // This takes two of the view's strips.

// A random redevelopment among tilted panels. The balconies' floors are in both scenes.
data Trial {
  before: List<Panel>,
  after: List<Panel>,
  floors: List<Panel>,
  eye: Vector,
  target: Vector,
  fov: F64,
  sun: Sun,
  map_size: MapSize,
  ground: F64? = none,
}

fn Trial.new(seed: u32, site: Site) -> Trial {
  var rng = random.new(seed)
  floors = List.filled_by(3, _ => random_floor(edit rng, site.center))
  kept = floors + random_panels(edit rng, site.center, 20.0, 2)
  Trial {
    before: kept + random_panels(edit rng, site.center, 20.0, 3),
    after: kept + random_panels(edit rng, site.center, 20.0, 3),
    floors,
    eye: site.center + jitter(edit rng) * 30.0,
    target: site.center + jitter(edit rng) * 5.0,
    fov: 20.0 + 120.0 * rng.float(),
    sun: Sun { azimuth: 360.0 * rng.float(), altitude: 1.0 + 89.0 * rng.float() },
    map_size: 256 << rng.below(5),
  }
}

// It's 5.5 by 3.5 m, slopes by up to 44 degrees, and has its corners either way around.
fn random_floor(edit rng: Rng, center: Vector) -> Panel {
  (turn, slope) = ((360.0 * rng.float()).to_radians(), (88.0 * rng.float() - 44.0).to_radians())
  level = vec3(turn.cos(), turn.sin(), 0.0)
  rising = up.cross(level) * slope.cos() + up * slope.sin()
  across = rising * if rng.chance(0.5) { 3.5 } else { -3.5 }
  Panel { corner: center + jitter(edit rng) * 15.0, along: level * 5.5, across }
}

fn Trial.outcome(self) -> Outcome {
  lines = List.filled_by(@floors.size, i => {
    "{i} " + @floors[i].corners()[..3].map(p => "{p.x},{p.y},{p.z}").join(" ")
  })

  marked = balcony.parse(lines.join("\n")) catch _ { panic("they're valid") }
  camera = camera_at(@eye, @target, @fov, columns, rows)
  study = Study {
    before: mesh_of_panels(@before),
    after: mesh_of_panels(@after),
    view: View(camera, mesh_of_panels(@after), @ground),
    samples: balcony.sample(marked, 1.0) catch _ { panic("they're small") },
    map_size: @map_size,
  }

  study.under(@sun)
}

fn Trial.tracer(self) -> Tracer { Tracer(@sun, @eye, @map_size) }

// The answers that exact rays allow.
fn Trial.allowed(self, surface: Surface) -> List<Exposure> {
  (before, after) = (@tracer().is_lit(@before, surface), @tracer().is_lit(@after, surface))
  Exposure.all.filter(answer => {
    was_lit = answer is :always_lit | :newly_shaded
    is_lit = answer is :always_lit | :newly_lit
    before != (not was_lit) and after != (not is_lit)
  })
}

// The way that a pixel looks, worked out without the camera.
fn Trial.ray(self, pixel: Int) -> Vector {
  forward = (@target - @eye).normalize_or_zero()
  right = forward.cross(up).normalize_or_zero()
  pitch = 2.0 * (@fov / 2.0).to_radians().tan() / F64(columns)
  x = (F64(pixel % columns) + 0.5 + grid_offset.x - F64(columns) / 2.0) * pitch
  y = (F64(rows) / 2.0 - F64(pixel / columns) - 0.5 - grid_offset.y) * pitch
  forward + right * x + right.cross(forward) * y
}

fn Trial.seen_at(self, pixel: Int) -> Surface? {
  ray = @ray(pixel)
  hit = first_hit(@after, @eye, ray, 0.01)
  lowest = try @after.flat_map(panel => copy panel.corners()[..]).min_by(corner => corner.z)
  level = @ground else lowest.z
  to_ground = ray * ((level - @eye.z) / ray.z)
  if @eye.z <= level or ray.z >= 0.0 or to_ground.length() > 20e3 { return hit }
  if hit is some(surface) and (surface.point - @eye).length() <= to_ground.length() { return hit }
  Surface { point: @eye + to_ground, normal: up }
}

// The ground is among the panels, and below the eye.
fn Trial.with_ground(self) -> Trial { Trial { ..self, ground: min(@target.z, @eye.z - 1.0) } }

// At a spacing of 1 m, a floor has 6 by 4 cells.
fn samples_on(floor: Panel) -> List<Surface> {
  List.filled_by(24, i => {
    center = floor.at((F64(i % 6) + 0.5) / 6.0, (F64(i / 6) + 0.5) / 4.0)
    Surface { point: center + up * 0.01, normal: floor.normal() * floor.normal().z.sign() }
  })
}

test "each pixel has the shade that exact rays give what it shows" (seed: u32, site: Site) {
  trial = each(Trial(seed, site), Trial(seed, site).with_ground())
  pixels = trial.outcome().pixels
  expect pixels.size == columns * rows
  for i, found in pixels {
    if trial.seen_at(i) is some(surface) {
      expect trial.allowed(surface).has(found)
    } else {
      expect found == :always_shaded
    }
  }
}

test "a sloping balcony has the counts that exact rays give" (seed: u32, site: Site) {
  trial = each(Trial(seed, site), Trial(seed, site).with_ground())
  findings = trial.outcome().findings
  for i, floor in trial.floors {
    allowed = samples_on(floor).map(sample => trial.allowed(sample))
    tally = findings[i].tally
    expect tally.total() == allowed.size
    for (kind, count) in [
      (Exposure.always_lit, tally.always_lit),
      (Exposure.always_shaded, tally.always_shaded),
      (Exposure.newly_shaded, tally.newly_shaded),
      (Exposure.newly_lit, tally.newly_lit),
    ] {
      expect allowed.count(kinds => kinds == [kind])
        <= count
        <= allowed.count(kinds => kinds.has(kind))
    }
  }
}

test "the ground changes no balcony's finding, whether it's over it or under it" (
  seed: u32,
  site: Site,
) {
  trial = Trial(seed, site)
  ground = trial.eye.z - each(0.001, 9.0, 40.0, 1e6)
  expect Trial { ..trial, ground }.outcome().findings == trial.outcome().findings
}

// This is exact, even where the bound leaves an answer in doubt.
test "no pixel or sample gains sun by building, or loses it by demolishing" (
  seed: u32,
  site: Site,
) {
  trial = Trial(seed, site)
  both = trial.after + trial.before
  built = Trial { ..trial, after: both }.outcome()
  expect not built.pixels.has(:newly_lit)
  expect built.findings.all(finding => finding.tally.newly_lit == 0)
  demolished = Trial { ..trial, before: both }.outcome()
  expect not demolished.pixels.has(:newly_shaded)
  expect demolished.findings.all(finding => finding.tally.newly_shaded == 0)
}

test "the trials have pixels and samples of every kind, and leave few in doubt" {
  var pixels = List<List<Exposure>>(), samples = List<List<Exposure>>()
  for seed in 0..20 {
    trial = Trial(u32(seed), :origin)
    for i in 0..columns * rows {
      if trial.seen_at(i) is some(surface) { pixels.push(trial.allowed(surface)) }
    }

    samples.extend(
      trial.floors.flat_map(floor => samples_on(floor)).map(sample => trial.allowed(sample))
    )
  }

  for allowed in [pixels, samples] {
    expect Exposure.all.all(kind => allowed.count(kinds => kinds == [kind]) >= 20)
    expect allowed.count(kinds => kinds.size > 1) < allowed.size / 10
  }
}

// The floor rises by 30 degrees toward the south, so a southern sun has to be higher than that.
test "a balcony that slopes away from a low sun is shaded, with nothing in the way" {
  (altitude, expected) = each((29.0, Tally { always_shaded: 8 }), (31.0, Tally { always_lit: 8 }))
  marked = balcony.parse("a 0,0,1 4,0,1 4,1.732,0")
  study = Study { ..study_of([], [], up), samples: balcony.sample(marked, 1.0) }
  expect study.under(Sun { azimuth: 180.0, altitude }).findings[0].tally == expected
}

// The sheet passes behind the eye, so its pixels come from corners that the near plane cut.
test "a vast sheet of ground doesn't shade its own pixels" (seed: u32) {
  var rng = random.new(seed)
  reach = 1e8.pow(0.3 + 0.69 * rng.float())
  along = vec3(reach, 0.0, 0.1 * reach * rng.float())
  across = vec3(0.0, reach, 0.0)
  sheet = [Panel { corner: (along + across) * -0.5, along, across }]
  trial = Trial {
    ..Trial(seed, :origin),
    before: sheet,
    after: sheet,
    floors: [],
    eye: up * 1.5,
    target: jitter(edit rng),
    sun: Sun { azimuth: 360.0 * rng.float(), altitude: 7.0 + 83.0 * rng.float() },
    map_size: 16384,
  }

  for i, found in trial.outcome().pixels {
    if first_hit(sheet, trial.eye, trial.ray(i), 0.01) is not none { expect found == :always_lit }
  }
}

// A roof at 9 m, in two halves that meet along a line through `center`. Each half is cut into
// triangles at its own places, so no edge on that line is shared.
fn seamed_roof(edit rng: Rng, center: Vector, along: Vector) -> Mesh {
  var roof = Mesh {}
  for side in [-40.0, 40.0] {
    apex = u32(roof.vertices.size)
    roof.vertices.push(center + up * 9.0 + up.cross(along) * side)
    for i, tenths in [-200 - rng.below(200), rng.below(60) - 30, 200 + rng.below(200)] {
      roof.vertices.push(center + up * 9.0 + along * (F64(tenths) / 10.0))
      if i > 0 {
        roof.triangles.push([apex, apex + u32(i), apex + u32(i + 1)])
      }
    }
  }

  roof
}

type Step = Int where -3 <= it <= 3

// People choose round numbers, which line a seam up with the grids as random ones never do.
test "neither the sun nor the eye sees through a seam that's lined up with it" (
  seed: u32,
  site: Site,
  east: Step,
  north: Step,
) {
  if east == 0 and north == 0 { return }
  var rng = random.new(seed)
  along = vec3(F64(east), F64(north), 0.0)
  roof = seamed_roof(edit rng, site.center, along)
  eye = site.center + up
  if each(true, false) {
    plan = Maps(Sun { azimuth: 0.0, altitude: 90.0 }, eye, 64 << rng.below(9))
      .plan(200, i => Surface { point: site.center + along * (F64(i - 100) / 50.0), normal: up })
    expect plan.compare(roof, roof).count(sample => sample != :always_shaded) == 0
  } else {
    side = 32 + rng.below(2)
    view = View(camera_at(eye, eye + up, 60.0, side, side), roof)
    for i in 0..view.pixel_count() { expect view.surface(i) is not none }
  }
}

// Gives some of the buildings basements, and adds a garage whose roof is at the street or under it.
fn with_basements(edit rng: Rng, buildings: [Block]) -> List<Block> {
  roof = vec3(40.0, 40.0, -F64(rng.below(2)) * rng.float())
  garage = Block { low: vec3(-40.0, -40.0, -12.0), high: roof }
  [garage] + buildings.map(building => {
    Block { ..building, low: building.low - up * F64(rng.below(4)) * 3.0 }
  })
}

fn study_on(street: Vector, scenes: [List<Block>], camera: Camera, ground: F64?) -> Study {
  meshes = scenes.map(scene => {
    mesh_of(scene.map(part => Block { low: street + part.low, high: street + part.high }))
  })

  view = View(camera, meshes[1], ground)
  Study { ..study_of([], [], up), before: meshes[0], after: meshes[1], view }
}

// With no basements, the lowest face is the street, so that picture needs no ground to be given.
fn expect_basements_to_change_nothing(seed: u32, site: Site) {
  var rng = random.new(seed)
  street = site.center + up * 9.0 * rng.normal()
  scenes: List<List<Block>> = [random_blocks(edit rng, 6), random_blocks(edit rng, 6)]
  dug_scenes = scenes.map(scene => with_basements(edit rng, scene))
  eye = street + jitter(edit rng) * 20.0 + up * 20.1
  camera = camera_at(eye, street + jitter(edit rng) * 20.0, 75.0, 24, 20)
  sun = Sun { azimuth: F64(rng.below(360)), altitude: F64(1 + rng.below(90)) }
  plain = study_on(street, scenes, camera, none)
  dug = study_on(street, dug_scenes, camera, street.z)
  expected = picture.paint(plain.view, sun, plain.under(sun).pixels)
  tracer = Tracer(sun, eye, plain.map_size)
  for i, color in picture.paint(dug.view, sun, dug.under(sun).pixels) {
    // At the very foot of a wall, the bound of 1.5 texels reaches under the street.
    is_foot_of_wall = plain.view.surface(i) is some(surface)
      and surface.normal.z == 0.0
      and surface.point.z - street.z < 1.5 * tracer.texel_at(surface.point)
    if not is_foot_of_wall { expect color == expected[i] }
  }
}

test "given the street's height, nothing that's under it changes the picture" (
  seed: u32,
  site: Site,
) {
  expect_basements_to_change_nothing(seed, site)
}

// Here the garage shades a wall 2 cm above the street, in a texel of 25 cm.
test "a garage leaves the street as it is under a sun that's 2 degrees up" {
  expect_basements_to_change_nothing(4142722849, :worlds_end)
}
