// The street's height, with --ground and without it.
import vectors { vec3 }
import server/scenarios { CommandResult, read_file_bytes }
import ../exports { block_text }
import ../main { Job, refusal, with_tool }
import ../png
import ./jobs { moved_wall, shed }

// The work adds a tower from z = -9 to z = 20. The picture is one pixel.
const basement = Job {
  before: shed,
  after: shed + block_text(vec3(-5.0, -5.0, -9.0), vec3(5.0, 5.0, 20.0)),
  options: "--width 1 --height 1",
}

const north_of_basement = Job {
  ..basement,
  floors: "flat -1,21,3 1,21,3 1,23,3\nyard -1,27,-3 1,27,-3 1,29,-3\n",
  options: "{basement.options} --eye 0,30,10 --look-at 0,28,0 --sun 180,45",
}

// Level ground, under a sun that's 45 degrees up.
const cream: png.Rgb = [240, 232, 216]

const red: png.Rgb = [200, 50, 70]

// The shadow ends at y = 25 on a street at z = 0, and at y = 34 on one at the basement's floor. The
// yard is 3 m below z = 0, and half of it is past the shadow.
test "--ground keeps the street above a basement, and a sunken yard keeps its sun" with scenarios {
  (option, color) = each(("--ground 0", cream), ("", red), ("--ground -4.5", red))
  with_tool(() => {
    expected = """
      balcony  sun     samples  always-lit  always-shaded  newly-shaded  newly-lit  texel-cm
      flat     180,45      400         200              0           200          0       0.4
      yard     180,45      400         200              0           200          0       0.4

      """
    expect north_of_basement.run(option) == CommandResult { stdout: expected }
    expect read_file_bytes("out/sun-180-45.png") == png.encode(1, 1, [color])
  })
}

// The basement's wall faces away from the sun, so it would be slate.
test "the street hides the basement behind it" with scenarios {
  with_tool(() => {
    expect basement.run("--eye 0,-20,10 --look-at 0,-5,-5 --sun 0,45 --ground 0")
      == CommandResult {}
    expect read_file_bytes("out/sun-0-45.png") == png.encode(1, 1, [red])
  })
}

test "a vertex that's in no face doesn't move the street's shadows" with scenarios {
  with_tool(() => {
    expect moved_wall.run("--sun 180,45") == CommandResult {}
    plain = read_file_bytes("out/sun-180-45.png")
    surveyed = Job { ..moved_wall, after: moved_wall.after + "v 0 0 -14\np -1\n" }
    expect surveyed.run("--sun 180,45") == CommandResult {}
    expect read_file_bytes("out/sun-180-45.png") == plain
  })
}

test "an eye that's at or below the ground is refused, with no picture" with scenarios {
  with_tool(() => {
    expect north_of_basement.run("--ground {each("10", "10.001", "1e8")}")
      == refusal("--eye has to be above --ground")
    expect read_file_bytes("out/sun-180-45.png") is none
  })
}

test "the ground may be anywhere below the eye" with scenarios {
  with_tool(() => {
    expect north_of_basement.run("--ground {each("9.999999", "-1e8")}").exit_code == 0
    expect read_file_bytes("out/sun-180-45.png") is not none
  })
}

// The slab rises through the samples by 1 in 1,000, so some are at the very limit of its shade.
test "--ground doesn't change the row of a balcony that a slab all but touches" with scenarios {
  with_tool(() => {
    corners = "v -9 -9 0.0023\nv 9 -9 0.0203\nv 9 9 0.0203\nv -9 9 0.0023\n"
    slab = corners + "f 1 2 3 4\n"
    job = Job { ..moved_wall, before: slab, after: slab, floors: "a 0,0,0 2,0,0 2,2,0" }
    options = "--spacing 0.01 --eye 0,-4,3 --look-at 0,1,0 --sun 150,60 --map-size 8192"
    plain = job.run(options)
    expect plain.exit_code == 0
    expect job.run("{options} --ground {each("0.5", "2", "-1")}") == plain
  })
}
