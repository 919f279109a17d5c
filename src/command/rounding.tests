// Files that round or cut the same building differently, which isn't a change in the light.
import random { Rng }
import vectors { vec3 }
import server/scenarios { CommandResult }
import ../blocks { block, random_blocks, sides_of }
import ../colors { name_of }
import ../exports { cut_up }
import ../geometry { up }
import ../main { Job, pixels_of, with_tool }
import ../sun { Sun }
import ../tracer { Panel, Site }
import ./jobs { facing_house, house, house_from, mumbai }
import ./survey { Changes, Survey }

const rounded_house = Job { before: house_from(9.996), after: house_from(10.0) }

test "a wall that's rounded by 4 mm has the sun that it had" with scenarios {
  with_tool(() => {
    floors = "front -1,6,3 1,6,3 1,8,3\nback -1,22,3 1,22,3 1,24,3\n"
    expected = """
      balcony  sun     samples  always-lit  always-shaded  newly-shaded  newly-lit  texel-cm
      front    180,40       16          16              0             0          0       0.2
      back     180,40       16           0             16             0          0       0.8

      """
    expect Job { ..rounded_house, floors }.run("{facing_house} --sun 180,40")
      == CommandResult { stdout: expected }
    pixels = pixels_of("sun-180-40")
    expect pixels[200 * 640 + 320] == [226, 219, 204]
    expect not pixels.any(color => name_of(color).shows_change())
  })
}

test "a wall that's rounded by 4 mm gains no minutes in a day" with scenarios {
  with_tool(() => {
    whole_day = "{facing_house} {mumbai} --date 2027-12-21 --step 30"
    expect rounded_house.run(whole_day).exit_code == 0
    pixels = pixels_of("day-2027-12-21")[..640 * 400]
    expect pixels[200 * 640 + 320] == [246, 238, 222]
    expect not pixels.any(color => name_of(color).shows_change())
  })
}

// A wall that runs east and west, and stands at z = 0.
fn wall(west: F64, east: F64, y: F64, height: F64) -> Text {
  "v {west} {y} 0\nv {east} {y} 0\nv {east} {y} {height}\nv {west} {y} {height}\nf -4 -3 -2 -1\n"
}

const behind_wall = "--eye 0,4,3 --look-at 0,2,0 --sun 180,45"

// Each balcony has one sample, which is just past the shadow of a wall that's 3 m high.
test "a wall that's 1.8 cm taller is only rounded, and one that's 5 cm taller takes sun"
    with scenarios {
  job = Job {
    before: wall(-4.0, -1.0, 0.0, 3.0) + wall(1.0, 4.0, 0.0, 3.0),
    after: wall(-4.0, -1.0, 0.0, 3.018) + wall(1.0, 4.0, 0.0, 3.05),
    floors: """
      rounded -3,2.997,0 -2.6,2.997,0 -2.6,3.001,0
      raised 2,2.997,0 2.4,2.997,0 2.4,3.001,0
      """,
  }

  with_tool(() => {
    expected = """
      balcony  sun     samples  always-lit  always-shaded  newly-shaded  newly-lit  texel-cm
      rounded  180,45        1           0              1             0          0       0.2
      raised   180,45        1           0              0             1          0       0.2

      """
    expect job.run(behind_wall) == CommandResult { stdout: expected }
  })
}

// The middle balcony's one sample is in the shadow of AFTER's wall, and just past that of BEFORE's.
test "two walls that are 1.8 cm apart are one surface just where they overlap" with scenarios {
  job = Job {
    before: wall(-4.0, 1.0, 0.0, 3.0),
    after: wall(-1.0, 4.0, 0.018, 3.0),
    floors: """
      west -3,1.998,0 -2.6,1.998,0 -2.6,2.002,0
      overlap -0.2,2.997,0 0.2,2.997,0 0.2,3.001,0
      east 2,1.998,0 2.4,1.998,0 2.4,2.002,0
      """,
  }

  with_tool(() => {
    expected = """
      balcony  sun     samples  always-lit  always-shaded  newly-shaded  newly-lit  texel-cm
      west     180,45        1           0              0             0          1       0.2
      overlap  180,45        1           0              1             0          0       0.2
      east     180,45        1           0              0             1          0       0.2

      """
    expect job.run(behind_wall) == CommandResult { stdout: expected }
  })
}

// Every other one all but grazes a wall, where the least step in it casts a long shadow.
fn random_sun(edit rng: Rng) -> Sun {
  grazing = 90.0 * F64(1 + rng.below(3)) + 0.4 * rng.float() - 0.2
  azimuth = if rng.chance(0.5) { grazing } else { 360.0 * rng.float() }
  Sun { azimuth, altitude: F64(1 + rng.below(90)) }
}

type Work = nothing | building | pulling_down

test "however the files cut and round what stays, only what's built or pulled down changes sun" (
  seed: u32,
  site: Site,
  work: Work,
) with scenarios {
  var rng = random.new(seed)
  (survey, sun) = (Survey(edit rng, site), random_sun(edit rng))
  kept = [house] + random_blocks(edit rng, 2)

  // One of them is flush with the house's front, and overlaps it.
  others = [block(1.0, 3.0, 4.0, 9.0)] + random_blocks(edit rng, 2)
  before = cut_up(edit rng, sides_of(if work is :pulling_down { kept + others } else { kept }))
  after = cut_up(edit rng, sides_of(if work is :building { kept + others } else { kept }))
  with_tool(() => {
    changes = survey.changes(before, after, sun)
    expect changes.lost == 0 or work is :building
    expect changes.gained == 0 or work is :pulling_down
  })
}

// Each file's wall has a part that the other's lacks, so no face of one lies wholly on the other.
test "the part of a wall that's in both files keeps its sun, unless it's moved by over 2 cm" (
  seed: u32,
  site: Site,
  is_moved: Bool,
) with scenarios {
  var rng = random.new(seed)
  survey = Survey(edit rng, site)
  low = Panel { corner: vec3(-90.0, 3.0, -20.0), along: vec3(180.0, 0.0, 0.0), across: up * 40.0 }
  corner = vec3(-30.0, if is_moved { 3.04 } else { 3.0 }, -20.0)
  tall = Panel { corner, along: vec3(60.0, 0.0, 0.0), across: up * 90.0 }
  (before, after) = (cut_up(edit rng, [low], 2), cut_up(edit rng, [tall], 2))
  sun = Sun { azimuth: 150.0 + 60.0 * rng.float(), altitude: F64(1 + rng.below(45)) }
  with_tool(() => {
    expect survey.changes(before, after, sun)
      == Changes { gained: if is_moved { 24 * 16 } else { 0 } }
  })
}
