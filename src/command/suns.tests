// The counts and the pictures under --sun.
import vectors { vec3 }
import server/scenarios { CommandResult, read_file_bytes, write_file }
import ../balcony
import ../camera { camera_at }
import ../main { Job, with_tool }
import ../obj
import ../picture
import ../png
import ../study { Study }
import ../sun { Sun }
import ../view { View }
import ./jobs { moved_wall, wall_and_floors }

// With the sun due south at 45 degrees, the old wall shades 3 by 2 of the front balcony's samples,
// and the new one 5 by 1. They have 2 in common.
test "counts each balcony's samples under each sun" with scenarios {
  with_tool(() => {
    expected = """
      balcony  sun     samples  always-lit  always-shaded  newly-shaded  newly-lit  texel-cm
      front    180,45       18           9              2             3          4       6.3
      front    0,90         18          18              0             0          0       6.3
      front    all          36          27              2             3          4       6.3
      back     180,45        1           1              0             0          0      25.0
      back     0,90          1           1              0             0          0      50.0
      back     all           2           2              0             0          0      50.0

      """
    expect wall_and_floors.run("--spacing 1 --sun 180,45 --sun 0,90")
      == CommandResult { stdout: expected }
  })
}

// Overhead, the long balcony's samples are from 0.5 to 39.5 m from the viewer, which takes four
// maps. A sun in the south sees them foreshortened, and needs fewer.
test "texel-cm is the coarsest, whichever sample or sun has it" with scenarios {
  with_tool(() => {
    job = Job { ..moved_wall, floors: each("a 0,5,0 0,45,0 1,45,0", "a 0,45,0 0,5,0 1,5,0") }
    suns = "--sun 180,45 --sun 0,90 --sun 180,5"
    rows = job.run("--spacing 1 {suns}").stdout.lines()
    expect rows.map(row => row.words().list()[7]) == ["texel-cm", "25.0", "50.0", "6.3", "50.0"]
  })
}

test "identical scenes show no change" with scenarios {
  with_tool(() => {
    job = Job { ..wall_and_floors, after: moved_wall.before }
    rows = job.run("--spacing 1 --sun 180,45").stdout.lines()
    expect rows[1].words().list() == ["front", "180,45", "18", "12", "6", "0", "0", "6.3"]
  })
}

// The wall's shadow is (1 - 0.01) / tan 20° = 2.72 m long at the samples' height, and 1.5 texels of
// 12.5 cm are 0.548 m along the floor. This case uses 1.4 of them.
test "a low sun's shadow ends within the bound of where exact rays put it" with scenarios {
  with_tool(() => {
    job = Job {
      ..moved_wall,
      before: "v 0 90 0\nv 1 90 0\nv 0 90 1\nf 1 2 3\n",
      after: "v -9 0 0\nv 9 0 0\nv 9 0 1\nv -9 0 1\nf 1 2 3 4\n",
      floors: "a 0,0,0 0,4,0 0.001,4,0",
    }

    options = "--eye 300,0,2 --sun 180,20 --spacing 0.001 --map-size 8192"
    row = job.run(options).stdout.lines()[1].words().list()
    expect row[2] == "4000" and row[7] == "12.5"
    expect row[5].to_int() is some(shaded) and (shaded - 2720).abs() <= 548
  })
}

// One triangle is on one side of the roof's diagonal, and two are on the other.
test "no sun gets through a roof where a corner lies on another triangle's edge" with scenarios {
  with_tool(() => {
    corners = "v -6.2 -6.2 9\nv 17 -6.2 9\nv 17 17 9\nv -6.2 17 9\nv -0.2 -0.2 9\n"
    roof = corners + "f 1 3 4\nf 1 5 2\nf 5 3 2\n"
    job = Job { ..moved_wall, before: roof, after: roof, floors: "a -3,-3,0 3,-3,0 3,3,0" }
    result = job.run("--sun 0,90 --eye 0,0,1.5 --map-size 8192")
    expect result.stdout.lines()[1].words().list()[2..5] == ["3600", "0", "3600"]
  })
}

// The sun sees the world's diagonal side on, so the balcony is as far out in the maps as any can
// be.
test "there's a map for a balcony at the far corner of the world" with scenarios {
  with_tool(() => {
    job = Job { ..moved_wall, floors: "a 1e8,1e8,1e8 99999999,1e8,1e8 99999999,99999999,1e8" }
    options = "--eye=-1e8,-1e8,-1e8 --sun 225,54.7356 --spacing 1 --map-size {each(64, 16384)}"
    result = job.run(options)
    expect result.stdout.lines()[1].words().list()[2..7] == ["1", "1", "0", "0", "0"]
  })
}

test "saves a picture for each sun" with scenarios {
  with_tool(() => {
    expect moved_wall.run("--sun 180,45 --sun 0,22.5") == CommandResult {}
    south = read_file_bytes("out/sun-180-45.png") else panic("expected a picture")
    north = read_file_bytes("out/sun-0-22.5.png") else panic("expected a picture")
    expect south.be32(16) == 8 and south.be32(20) == 6 and south != north
  })
}

// The parts are checked in their own tests. This checks that the command gives them the right
// things.
test "a picture shows the scene after, under its own sun, as the options ask" with scenarios {
  camera = camera_at(vec3(0.0, 5.0, 1.5), vec3(0.0, 0.0, 0.0), 100.0, 24, 16)
  (before, after) = (obj.parse(moved_wall.before), obj.parse(moved_wall.after))
  study = Study {
    before,
    after,
    view: View(camera, after),
    samples: balcony.sample([], 1.0),
    map_size: 256,
  }

  with_tool(() => {
    options = "--fov 100 --width 24 --height 16 --sun 180,45 --sun 140,20"
    expect moved_wall.run(options) == CommandResult {}
    for sun in [Sun { azimuth: 180.0, altitude: 45.0 }, Sun { azimuth: 140.0, altitude: 20.0 }] {
      expected = png.encode(24, 16, picture.paint(study.view, sun, study.under(sun).pixels))
      expect read_file_bytes("out/sun-{sun.azimuth}-{sun.altitude}.png") == expected
    }
  })
}

test "a picture that can't be saved fails the run" with scenarios {
  with_tool(() => {
    write_file("out", "a file, and not a folder")
    result = wall_and_floors.run("--sun 180,45")
    expect result.exit_code == 3 and result.stdout == ""
  })
}
