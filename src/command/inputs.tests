// How the files and the options are read, and which of them are refused.
import server/scenarios { CommandResult, run_command }
import ../main { Job, refusal, saved_pictures, with_tool }
import ./jobs { far_fence, moved_wall, mumbai, two_towers, wall_and_floors }

test "a tower or a balcony isn't lost when its lines end with CR alone" with scenarios {
  with_tool(() => {
    after = moved_wall.before + "o tower\rv -9 38 0\rv 9 38 0\rv 0 38 30\rf -1 -2 -3\r"
    floors = each<Text?>(wall_and_floors.floors, "# Wing A\rback 0,40,0 1,40,0 1,41,0\r")
    result = Job { ..moved_wall, after, floors }.run("--spacing 1 --sun 180,45")
    expect result.stdout.words().list().last_items(8)[..7]
      == ["back", "180,45", "1", "0", "0", "1", "0"]
  })
}

// The new roof is an L, and half of the court is under it. Every line ends with CR alone.
test "a balcony named #102 is a comment, and a sun that's given twice counts twice" with scenarios {
  roof = "v 6 2 5\nv 2 2 5\nv 2 6 5\nv 0 6 5\nv 0 0 5\nv 6 0 5\nf -6 -5 -4 -3 -2 -1\n"
  job = Job {
    before: far_fence,
    after: (far_fence + roof).replace("\n", "\r"),
    floors: "#102 3,3,0 5,3,0 5,5,0\rcourt 1,2.5,0 3,2.5,0 3,4.5,0\r",
  }

  with_tool(() => {
    expected = """
      balcony  sun   samples  always-lit  always-shaded  newly-shaded  newly-lit  texel-cm
      court    0,90       16           8              0             8          0       0.2
      court    0,90       16           8              0             8          0       0.2
      court    all        32          16              0            16          0       0.2

      """
    expect job.run("--eye 3,-3,9 --look-at 3,3,0 --sun 0,90 --sun 0,90")
      == CommandResult { stdout: expected }
  })
}

test "a second balcony with the same name is refused, with its line" with scenarios {
  floors = "A-1 0,0,3 2,0,3 2,1,3\nA-1 0,0,6 2,0,6 2,1,6\n"
  with_tool(() => {
    job = Job { before: far_fence, after: far_fence, floors }
    expect job.run("--eye 0,4,3 --look-at 0,2,0 --sun 180,45")
      == refusal("floors:2: an earlier balcony has the same name")
  })
}

test "a bad file is named, with its line" with scenarios {
  with_tool(() => {
    expect Job { ..moved_wall, before: "a 0,0,0 1,0,0 1,1,0" }.run("--sun 0,9")
      == refusal("before:1: expected an OBJ file whose surfaces are all polygons")
    expect Job { ..moved_wall, floors: "\na 0,0,0 1,0,0 2,0,0" }.run("--sun 0,9")
      == refusal("floors:2: the corners are in a line")
    expect Job { ..moved_wall, floors: "a 0,0,0 9000,0,0 9000,9000,0" }.run("--sun 0,9")
      == refusal("the balconies have over 50,000,000 samples, so raise --spacing")
    expect run_command("before gone -o out {moved_wall.options} --sun 0,9")
      == refusal("gone: no such file or folder")
  })
}

test "a steep cell of a hillside is refused with advice, and following it works" with scenarios {
  with_tool(() => {
    corners = "v 0 0 0\nv 5 0 7\nv 5 5 1\nv 0 5 7\n"
    expect Job { ..moved_wall, before: corners + "f 1 2 3 4\n" }.run("--sun 180,45") == refusal(
      "before:5: the face crosses itself or is too twisted, so export the mesh as triangles"
    )
    expect Job { ..moved_wall, before: corners + "f 1 2 3\nf 1 3 4\n" }.run("--sun 180,45")
      == CommandResult {}
  })
}

test "a bad option is named" with scenarios {
  (arguments, name) = each(
    ("", "--sun"),
    ("--sun 90,-1", "--sun"),
    ("--sun 0,9 --spacing 0", "--spacing"),
    ("--sun 0,9 --map-size 100", "--map-size"),
    ("--sun 0,9 --eye 1,2", "--eye"),
    ("--sun 0,9 --eye 0,0,0", "--look-at"),
    ("--sun 0,9 --width 0", "--width"),
    ("--sun 0,9 --fov 180", "--fov"),
    ("--sun 0,9 --ground -2e8", "--ground"),
    ("--sun 0,9 --ground -100000000.1", "--ground"),
    ("--sun 0,9 --ground nan", "--ground"),
    ("--sun 0,9 --ground -inf", "--ground"),
    ("--sun 0,9 --ground 0,0,0", "--ground"),
    ("--sun 0,9 --ground street", "--ground"),
    ("--sun 0,9 --mark-new=green", "--mark-new"),
  )

  with_tool(() => {
    result = moved_wall.run(arguments)
    expect result.exit_code == 2 and result.stdout == ""
    expect result.stderr.lines()[0].contains(name)
  })
}

test "a bad option for a date is named, and no picture is saved" with scenarios {
  whole_day = "{mumbai} --date 2027-12-21"
  noon = "{whole_day} --at 12:00"
  (arguments, name) = each(
    ("{noon} --date 2027-02-29", "--date"),
    ("{noon} --date 2100-02-29", "--date"),
    ("{noon} --date 1949-12-31", "--date"),
    ("{noon} --date 2101-01-01", "--date"),
    ("{noon} --date 2027-6-21", "--date"),
    ("{noon} --date 2027-06-21 --date 2027-12-21", "--date"),
    ("{noon} --at 24:00", "--at"),
    ("{noon} --at 13:00 --at 12:00", "--at"),
    ("{noon} --site 91,0", "--site"),
    ("{noon} --utc-offset -12:30", "--utc-offset"),
    ("{noon} --sun 180,45", "--sun or --date"),
    (mumbai, "--sun or --date"),
    ("--date 2027-12-21 --site 19.08,72.88", "--utc-offset"),
    ("--date 2027-12-21 --utc-offset +05:30", "--site"),
    ("--sun 180,45 --site 19.08,72.88", "--site"),
    ("--sun 180,45 --utc-offset +05:30", "--utc-offset"),
    ("--sun 180,45 --at 12:00", "--at"),
    ("{noon} --ground 6", "--ground"),
    ("{whole_day} --ground 6", "--ground"),
    ("{whole_day} --step 7", "--step"),
    ("{whole_day} --step 0", "--step"),
    ("{whole_day} --step -10", "--step"),
    ("{whole_day} --step 120", "--step"),
    ("{whole_day} --step 7.5", "--step"),
    ("{whole_day} --lit-share 0", "--lit-share"),
    ("{whole_day} --lit-share 101", "--lit-share"),
    ("{whole_day} --lit-share 2.5", "--lit-share"),
    ("{noon} --step 10", "--step"),
    ("{noon} --lit-share 25", "--lit-share"),
    ("--sun 180,45 --step 10", "--step"),
    ("--sun 180,45 --lit-share 25", "--lit-share"),
  )

  with_tool(() => {
    result = two_towers.run(arguments)
    expect result.exit_code == 2 and result.stdout == ""
    expect result.stderr.lines()[0].contains(name)
    expect saved_pictures() == []
  })
}
