// Where the green ends: at an old wall, on the old building line and at the street.
import random
import vectors { vec3 }
import server/scenarios { CommandResult }
import ../blocks { Block, Face, faces_of, sides_of }
import ../camera { camera_at }
import ../colors { name_of }
import ../exports { block_text, blocks_text, cut_up, obj_text, point_text, turned }
import ../geometry { Vector, up }
import ../main { Job, colors_of, pixels_of, with_tool }
import ../png { Rgb }
import ../tracer { Panel, Site, first_hit, jitter }

// Runs with --mark-new, where the work shades a balcony to the north, and returns the picture.
fn marked_from_the_south(before: Str, after: Str) -> List<Rgb> {
  expected = """
    balcony  sun     samples  always-lit  always-shaded  newly-shaded  newly-lit  texel-cm
    north    150,40       16           0              0            16          0       1.6

    """
  options = "--eye 0,-60,10 --look-at 0,0,20 --sun 150,40 --mark-new"
  expect Job { before, after, floors: "north -30,40,3 -28,40,3 -28,42,3" }.run(options)
    == CommandResult { stdout: expected }
  pixels_of("sun-150-40")
}

test "a tower that's 3 cm behind an old wall is green above it, and hidden by it" with scenarios {
  with_tool(() => {
    chawl = block_text(vec3(-20.0, 0.0, 0.0), vec3(20.0, 10.0, 12.0))
    tower = block_text(vec3(-10.0, 0.03, 0.0), vec3(10.0, 8.0, 40.0))
    pixels = marked_from_the_south(chawl, chawl + tower)
    expect name_of(pixels[200 * 640 + 320]) == :green and pixels[300 * 640 + 320] == [224, 217, 202]
  })
}

// AFTER has the roof in two halves, which share corners with a new wall along its north edge.
test "a roof that's cut anew isn't green for meeting a new wall at a right angle" with scenarios {
  house = faces_of([Block { low: vec3(-10.0, 0.0, 0.0), high: vec3(10.0, 10.0, 6.0) }])
  changed = [
    Panel {
      corner: vec3(-10.0, 0.0, 6.0),
      along: vec3(10.0, 0.0, 0.0),
      across: vec3(0.0, 10.0, 0.0),
    },
    Panel {
      corner: vec3(0.0, 0.0, 6.0),
      along: vec3(10.0, 0.0, 0.0),
      across: vec3(0.0, 10.0, 0.0),
    },
    Panel { corner: vec3(-10.0, 10.0, 6.0), along: vec3(20.0, 0.0, 0.0), across: up * 14.0 },
  ]

  roofless = house[..1] + house[2..]
  job = Job {
    before: obj_text(house, point => point),
    after: obj_text(roofless + changed.map(panel => copy panel.corners()[..]), point => point),
    floors: "north -1,20,3 1,20,3 1,22,3",
  }

  with_tool(() => {
    expected = """
      balcony  sun     samples  always-lit  always-shaded  newly-shaded  newly-lit  texel-cm
      north    180,45       16           0              0            16          0       0.8

      """
    expect job.run("--eye 0,-25,25 --look-at 0,5,6 --sun 180,45 --mark-new")
      == CommandResult { stdout: expected }
    colors = colors_of("sun-180-45")
    expect colors[200 * 640 + 280] == :cream and colors[200 * 640 + 360] == :cream
    expect colors[120 * 640 + 320] == :green
  })
}

// Runs with --mark-new. A pixel has to be green just if its ray meets `built` before all else.
fn expect_just_this_green(
  built: [Panel],
  scene: [Panel],
  files: [Text],
  eye: Vector,
  target: Vector,
) {
  view = "--eye {point_text(eye)} --look-at {point_text(target)} --width 24 --height 16"
  job = Job { before: files[0], after: files[1], floors: "" }
  expect job.run("{view} --sun 150,40 --mark-new").exit_code == 0
  camera = camera_at(eye, target, 75.0, 24, 16)
  for i, color in colors_of("sun-150-40") {
    ray = camera.ray(i % 24, i / 24)
    expect (color == :green)
      == (first_hit(built, eye, ray, 0.01) is some(hit) and first_hit(scene, eye, ray, 0.01) == hit)
  }
}

// A building with a box for each room, which is as deep as the building.
fn rooms_of(low: Vector, room: Vector, columns: Size, storeys: Size) -> List<Block> {
  List.filled_by(columns * storeys, i => {
    start = low + room.times(vec3(F64(i / storeys), 0.0, F64(i % storeys)))
    Block { low: start, high: start + room }
  })
}

// The first tower is narrower than its chawl. The second one's front holds all of the old front.
test "all of a tower is green when it's built on the line of a chawl that's pulled down"
    with scenarios {
  (chawl, tower) = each(
    (
      rooms_of(vec3(-20.0, 0.0, 0.0), vec3(4.0, 10.0, 3.2), 10, 4),
      rooms_of(vec3(-10.0, 0.0, 0.0), vec3(5.0, 25.0, 3.0), 4, 14),
    ),
    (
      rooms_of(vec3(-10.0, 0.0, 0.0), vec3(20.0, 10.0, 12.0), 1, 1),
      rooms_of(vec3(-20.0, 0.0, 0.0), vec3(5.0, 25.0, 3.0), 8, 14),
    ),
  )

  with_tool(() => {
    pixels = marked_from_the_south(blocks_text(chawl), blocks_text(tower))
    expect name_of(pixels[300 * 640 + 320]) == :green
    for y in 100..330 {
      expect pixels[y * 640 + 270..y * 640 + 370].all(color => name_of(color) == :green)
    }
  })
}

// The rooms differ in width or height, and one may be just twice another. A neighbor on the same
// line is joined to the tower. It's kept, but the files round it and halve its faces differently.
test "a tower on the old line is all green whatever its rooms, and its neighbor isn't" (
  seed: u32,
  site: Site,
) with scenarios {
  var rng = random.new(seed), sizes = List<(F64, F64)>()
  for width in [4.0, 5.0, 10.0] { sizes.extend([(width, 3.0), (width, 3.2), (width, 6.0)]) }
  rng.shuffle(edit sizes)
  (old_room, new_room) = (vec3(sizes[0].0, 10.0, sizes[0].1), vec3(sizes[1].0, 15.0, sizes[1].1))
  old_start = site.center + vec3(F64(rng.below(3)) * old_room.x, 0.0, 0.0)
  chawl = rooms_of(old_start, old_room, 1 + rng.below(4), 1 + rng.below(2))
  tower = sides_of(rooms_of(site.center, new_room, 2 + rng.below(2), 5))
  kept = sides_of(rooms_of(site.center - vec3(8.0, 0.0, 0.0), vec3(8.0, 9.0, 6.0), 1, 2))
  error = jitter(edit rng) * (0.01 * F64(rng.below(2)))
  files = [
    obj_text(cut_up(edit rng, sides_of(chawl) + kept, 1), point => point + error),
    obj_text(cut_up(edit rng, tower + kept, 1), point => point),
  ]

  target = site.center + vec3(6.0, 0.0, 6.0)
  eye = target + vec3(0.0, -20.0, 0.0) + jitter(edit rng)
  with_tool(() => expect_just_this_green(tower, tower + kept, files, eye, target))
}

// Four faces, which run from the sides of a square of 160 m to the sides of a footprint.
fn street_around(building: Block, height_at: fn(Vector) -> F64) -> Text {
  square = Block { low: vec3(-80.0, -80.0, 0.0), high: vec3(80.0, 80.0, 0.0) }
  (outer, inner) = (faces_of([square])[0], faces_of([building])[0])
  faces: List<Face> =
    List.filled_by(4, i => [outer[i], outer[(i + 1) % 4], inner[(i + 1) % 4], inner[i]])
  obj_text(faces, point => vec3(point.x, point.y, height_at(point)))
}

const cut_chawl = Block { low: vec3(-20.0, 0.0, 0.0), high: vec3(20.0, 10.0, 12.0) }
const cut_tower = Block { low: vec3(-8.0, 2.0, 0.0), high: vec3(8.0, 20.0, 50.0) }

fn expect_green_tower_on_shaded_street(before: Str, after: Str) {
  pixels = marked_from_the_south(before, after)
  expect name_of(pixels[200 * 640 + 320]) == :green
  expect name_of(pixels[310 * 640 + 230]) == :red
  street = pixels[380 * 640 + 320]
  expect name_of(street) == :cream and street[2] > 190
}

test "a street that falls 1 in 200, and is cut around each building, isn't green" with scenarios {
  files = [cut_chawl, cut_tower].map(building => {
    street_around(building, point => (point.y + 80.0) / 200.0) + blocks_text([building])
  })

  with_tool(() => expect_green_tower_on_shaded_street(files[0], files[1]))
}

test "a level street isn't green when a neighbor reaches 1 mm below it" with scenarios {
  sunken = block_text(vec3(50.0, 30.0, -0.001), vec3(60.0, 40.0, 9.0))
  files = [cut_chawl, cut_tower].map(building => {
    bottomless = obj_text(faces_of([building])[1..], point => point)
    street_around(building, _ => 0.0) + bottomless + sunken
  })

  with_tool(() => expect_green_tower_on_shaded_street(files[0], files[1]))
}

// The street is a grid of 10 m, and each file leaves out the cells under its building. So some of
// AFTER's lie on nothing old. The new roof may be low, or as high as the old one.
test "a gentle street is never green, and all that's built on it is" (seed: u32, site: Site)
    with scenarios {
  var rng = random.new(seed), scenes = List<List<Panel>>(), built = List<Panel>()
  fall = turned(vec3([0.0, 0.005, 0.066][rng.below(3)], 0.0, 0.0), 7.0 * rng.float())
  lowest = -30.0 * (fall.x.abs() + fall.y.abs())
  for width in [10.0, 20.0] {
    corner = vec3(F64(10 * rng.below(3) - 20), F64(10 * rng.below(3) - 20), lowest)
    height = [0.1 - 2.0 * lowest, 12.0, 40.0][rng.below(3)]
    low = site.center + corner - up * (0.001 * F64(rng.below(2)))
    built = sides_of([Block { low, high: low + vec3(width, width, height) }])
    street = List
      .filled_by(36, i => vec3(F64(i % 6 * 10 - 30), F64(i / 6 * 10 - 30), 0.0))
      .filter(cell => {
        offset = cell - corner
        not (0.0 <= offset.x < width and 0.0 <= offset.y < width)
      })
      .map(cell => {
        (along, across) = (vec3(1.0, 0.0, fall.x) * 10.0, vec3(0.0, 1.0, fall.y) * 10.0)
        Panel { corner: site.center + cell + up * cell.dot(fall), along, across }
      })

    scenes.push(street + built)
  }

  files = scenes.map(scene => obj_text(cut_up(edit rng, scene, 1), point => point))
  eye = site.center + vec3(20.0 * rng.float() - 10.0, -29.0, 15.0 + rng.float())
  with_tool(() => expect_just_this_green(built, scenes[1], files, eye, site.center))
}
