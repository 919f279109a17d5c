// Faces that aren't flat, which have the same shape in both scenes.
import random { Rng }
import vectors { vec3 }
import server/scenarios { CommandResult }
import ../blocks { Face }
import ../exports { turned }
import ../main { Job, colors_of, rows_of, with_tool }
import ../sun { Sun }
import ../tracer { Site }
import ./jobs { moved_wall }
import ./survey { Changes, Survey }

test "a warped roof that's listed from another corner shows no change" with scenarios {
  with_tool(() => {
    corners = "v 0 0 5\nv 6 0 6\nv 6 6 5\nv 0 6 6\n"
    job = Job {
      ..moved_wall,
      before: corners + "f 1 2 3 4\n",
      after: corners + "f 2 3 4 1\n",
      floors: "a -5,0,0 40,0,0 40,60,0",
    }

    result = job.run("--spacing 1 --sun 200,8")
    expect result.stdout.lines()[1].words().list()[5..7] == ["0", "0"]
  })
}

const warped_corners = "v 10 0 6\nv 10 5 5\nv 0 5 6\n"
const warped_roof = "v 0 0 5\n{warped_corners}f 1 2 3 4\n"

// Returns the yard's four counts, and whether any pixel is red, gold or green.
fn behind_warped_roof(before: Str, after: Str) -> (Text, Bool) {
  options = "--eye 5,-10,15 --look-at 5,3,5 --ground 0 --sun 237,8 --mark-new"
  result = Job { before, after, floors: "yard 22,13,3 23,13,3 23,14,3" }.run(options)
  is_colored = colors_of("sun-237-8").any(color => color.shows_change() or color == :green)
  (rows_of(result, "yard")[0][3..7].join(" "), is_colored)
}

test "a warped roof keeps BEFORE's shape when a corner moves by a micron" with scenarios {
  with_tool(() => {
    moved = "v 0.000001 0 5\n{warped_corners}f 1 2 3 4\n"
    expect behind_warped_roof(warped_roof, moved) == ("0 4 0 0", false)
    expect behind_warped_roof(moved, warped_roof) == ("4 0 0 0", false)
  })
}

test "a warped roof has the shape of its two triangles, whichever file has those" with scenarios {
  with_tool(() => {
    triangles = "v 0 0 5\n{warped_corners}f 1 2 3\nf 1 3 4\n"
    expect behind_warped_roof(warped_roof, triangles) == ("4 0 0 0", false)
    expect behind_warped_roof(triangles, warped_roof) == ("4 0 0 0", false)
  })
}

test "a roof's triangles on the other diagonal are another roof" with scenarios {
  with_tool(() => {
    corners = "v 0 0 5\n{warped_corners}"
    expect behind_warped_roof("{corners}f 1 2 4\nf 2 3 4\n", "{corners}f 1 2 3\nf 1 3 4\n")
      == ("0 0 0 4", true)
  })
}

test "the other diagonal changes the counts without --mark-new too" with scenarios {
  job = Job {
    before: "v 0 0 5\n{warped_corners}f 1 2 4\nf 2 3 4\n",
    after: "v 0 0 5\n{warped_corners}f 1 2 3\nf 1 3 4\n",
    floors: "yard 22,13,3 23,13,3 23,14,3",
  }

  with_tool(() => {
    expected = """
      balcony  sun    samples  always-lit  always-shaded  newly-shaded  newly-lit  texel-cm
      yard     237,8        4           0              0             0          4       0.4

      """
    expect job.run("--eye 5,-10,15 --look-at 5,3,5 --ground 0 --sun 237,8")
      == CommandResult { stdout: expected }
  })
}

// Uneven ground with a warped canopy over it, as each of two files has it. A cell is one face or
// two in each, and on the same diagonal if it's two in both. Corners nearly tie in x.
fn uneven_scenes(edit rng: Rng) -> List<List<Face>> {
  points = List.filled_by(25, i => {
    vec3(F64(i % 5 * 3 - 6) + 0.002 * rng.float(), F64(i / 5 * 3), rng.float())
  })

  size = 5 + rng.below(5)
  canopy = List.filled_by(size, i => {
    rim = turned(vec3(-2.0, 0.0, 0.0), (360.0 * (F64(i) + 0.5) / F64(size)).to_radians())
    rim + vec3(0.002 * rng.float(), 5.0, 3.5 + 0.4 * rng.float())
  })

  var scenes: List<List<Face>> = [[canopy], [canopy]]
  for cell in 0..16 {
    (first, turn) = (cell / 4 * 5 + cell % 4, rng.below(2))
    corners = List.filled_by(4, i => points[first + [0, 1, 6, 5][(i + turn) % 4]])
    halves: List<Face> = [corners[..3], [corners[2], corners[3], corners[0]]]
    for edit scene in scenes {
      scene.extend(if rng.chance(0.5) { [corners] } else { halves })
    }
  }

  for edit scene in scenes {
    rng.shuffle(edit scene)
    for edit face in scene {
      start = rng.below(face.size)
      face = face[start..] + face[..start]
      if rng.chance(0.5) { face.reverse() }
    }
  }

  scenes
}

test "faces that aren't flat show no change, however they're rounded, listed or halved" (
  seed: u32,
  site: Site,
  is_turned: Bool,
) with scenarios {
  var rng = random.new(seed), survey = Survey(edit rng, site)
  if not is_turned { survey.angle = 0.0 }
  scenes = uneven_scenes(edit rng)
  sun = Sun { azimuth: 360.0 * rng.float(), altitude: F64(1 + rng.below(30)) }
  with_tool(() => {
    expect survey.changes(scenes[0], scenes[1], sun, "--mark-new") == Changes {}
  })
}
