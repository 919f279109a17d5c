// --mark-new turns the new building green, and changes no table and no other pixel.
import vectors { vec3 }
import server/scenarios { CommandResult }
import ../blocks { Block, trace_ray }
import ../camera { camera_at }
import ../colors { name_of }
import ../exports { block_text, blocks_text }
import ../key
import ../main { Job, colors_of, pixels_of, saved_pictures, with_tool }
import ../png { Rgb }
import ./jobs { midwinter, mumbai, two_towers }

const neighbor = block_text(vec3(-9.0, -30.0, 0.0), vec3(7.0, -20.0, 14.0))

const towers = [
  Block { low: vec3(-20.0, -6.0, 0.0), high: vec3(-10.0, 6.0, 60.0) },
  Block { low: vec3(8.0, -6.0, 0.0), high: vec3(18.0, 6.0, 60.0) },
]

// A long block hides a neighbor to its south, until two towers take its place.
const hidden_neighbor = Job {
  before: neighbor + two_towers.before,
  after: neighbor + blocks_text(towers),
  floors: three_floors,
  options: "{two_towers.options} --width 640 --height 400",
}

const three_floors = """
  mid -0.5,19.5,3 1.5,19.5,3 1.5,21.5,3
  behind -2,-19.5,9 0,-19.5,9 0,-17.5,9
  roof 10,0,60 12,0,60 12,2,60
  """

fn expect_green_towers_beside_neighbor(pixels: [Rgb]) {
  expect name_of(pixels[100 * 640 + 30]) == :green and name_of(pixels[100 * 640 + 610]) == :green
  expect pixels[170 * 640 + 320] == [188, 47, 66] and pixels[170 * 640 + 380] == [226, 218, 204]
}

test "--mark-new makes the towers green, and not the neighbor that the old block hid"
    with scenarios {
  with_tool(() => {
    expected = """
      balcony  sun    samples  always-lit  always-shaded  newly-shaded  newly-lit  texel-cm
      mid      25,35        4           4              0             0          0       0.2
      behind   25,35        4           0              0             4          0       0.8
      roof     25,35        4           4              0             0          0       1.6

      """
    expect hidden_neighbor.run("--mark-new --sun 25,35") == CommandResult { stdout: expected }
    expect_green_towers_beside_neighbor(pixels_of("sun-25-35"))
  })
}

test "nothing is green if the work only pulls a building down" with scenarios {
  with_tool(() => {
    expected = """
      balcony  sun    samples  always-lit  always-shaded  newly-shaded  newly-lit  texel-cm
      mid      20,15        4           4              0             0          0       0.2
      behind   20,15        4           0              0             0          4       0.4
      roof     20,15        4           4              0             0          0       1.6

      """
    expect Job { ..hidden_neighbor, after: neighbor }.run("--mark-new --sun 20,15")
      == CommandResult { stdout: expected }
    expect not colors_of("sun-20-15").has(:green)
  })
}

test "the towers are green under every sun, even if they come first in their file" with scenarios {
  with_tool(() => {
    expected = """
      balcony  sun     samples  always-lit  always-shaded  newly-shaded  newly-lit  texel-cm
      mid      25,35         4           4              0             0          0       0.2
      mid      150,42        4           0              0             4          0       0.2
      mid      all           8           4              0             4          0       0.2
      behind   25,35         4           0              0             4          0       0.8
      behind   150,42        4           0              4             0          0       0.8
      behind   all           8           0              4             4          0       0.8
      roof     25,35         4           4              0             0          0       1.6
      roof     150,42        4           4              0             0          0       0.8
      roof     all           8           8              0             0          0       1.6

      """
    job = Job { ..hidden_neighbor, before: neighbor, after: blocks_text(towers) + neighbor }
    expect job.run("--mark-new --sun 25,35 --sun 150,42") == CommandResult { stdout: expected }
    expect_green_towers_beside_neighbor(pixels_of("sun-25-35"))
    (in_sun, in_shade) = (colors_of("sun-25-35"), colors_of("sun-150-42"))
    expect in_shade.map(color => color == :green) == in_sun.map(color => color == :green)
  })
}

// Runs with the option and without it, and judges each pixel of the view by a ray.
fn expect_just_towers_to_be_marked(arguments: Str, name: Str, table_text: Str) {
  expect hidden_neighbor.run(arguments) == CommandResult { stdout: table_text }
  plain = pixels_of(name)
  expect not plain.map(name_of).has(:green)
  expect hidden_neighbor.run("{arguments} --mark-new") == CommandResult { stdout: table_text }
  expect saved_pictures() == ["out/{name}.png"]

  eye = vec3(0.0, 22.0, 6.0)
  camera = camera_at(eye, vec3(0.0, 0.0, 6.0), 75.0, 640, 400)
  for i, color in pixels_of(name)[..640 * 400] {
    is_tower = trace_ray(towers, eye, camera.ray(i % 640, i / 640)) is not none
    expect if is_tower { name_of(color) == :green } else { color == plain[i] }
  }
}

test "marking a day changes the towers' pixels, and no other pixel or row" with scenarios {
  expected = """
    balcony  date        min-before  min-after  min-lost  min-gained  texel-cm  lost-at
    behind   2027-12-21           0          0         0           0       1.6  -
    roof     2027-12-21         660        660         0           0       1.6  -
    mid      2027-12-21         330        420       180         270       0.2  10:00-11:30,14:00-15:30

    """
  with_tool(() => {
    expect_just_towers_to_be_marked(
      "{mumbai} --date 2027-12-21 --step 30",
      "day-2027-12-21",
      expected,
    )

    expect pixels_of("day-2027-12-21")[640 * 400..]
      == key.paint(midwinter, 640, marks_new: true)[..]
  })
}

test "marking a moment changes the towers' pixels, and no other pixel or count" with scenarios {
  expected = """
    balcony  sun               samples  always-lit  always-shaded  newly-shaded  newly-lit  texel-cm
    mid      2027-12-21T15:00        4           0              2             2          0       0.2
    behind   2027-12-21T15:00        4           0              4             0          0       0.8
    roof     2027-12-21T15:00        4           4              0             0          0       1.6

    """
  with_tool(() => {
    expect_just_towers_to_be_marked(
      "{mumbai} --date 2027-12-21 --at 15:00",
      "sun-2027-12-21-1500",
      expected,
    )
  })
}
