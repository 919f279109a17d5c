// A whole day's minutes and picture.
import vectors { vec3 }
import server/scenarios { CommandResult, read_file_bytes }
import ../camera { camera_at }
import ../day
import ../exports { block_text }
import ../key
import ../main { Job, rows_of, saved_pictures, warning, with_tool }
import ../mesh { Mesh }
import ../picture
import ../png
import ../view { View }
import ./jobs { five_floors, midwinter, moved_wall, mumbai, shed, two_towers, wall_and_floors }

test "a date gives each balcony's minutes, with the largest net loss first" with scenarios {
  with_tool(() => {
    expected = """
      balcony  date        min-before  min-after  min-lost  min-gained  texel-cm  lost-at
      high     2027-12-21         650        410       240           0       0.4  09:40-11:40,13:50-15:50
      roof     2027-12-21         650        650         0           0       1.6  -
      ramp     2027-12-21         540        540         0           0       1.6  -
      mid      2027-12-21         330        400       200         270       0.2  09:50-11:40,13:50-15:20
      low      2027-12-21           0        280         0         280       0.2  -

      """
    expect two_towers.run("{mumbai} --date 2027-12-21") == CommandResult { stdout: expected }
    expect saved_pictures() == ["out/day-2027-12-21.png"]
  })
}

test "dates come in the order given, with their own step and share" with scenarios {
  with_tool(() => {
    expected = """
      balcony  date        min-before  min-after  min-lost  min-gained  texel-cm  lost-at
      low      2028-02-29         630        390       300          60       0.2  10:00-12:30,13:30-16:00
      mid      2028-02-29         690        510       180           0       0.2  11:00-12:30,13:30-15:00
      high     2028-02-29         690        540       150           0       0.4  11:00-12:00,13:30-15:00
      roof     2028-02-29         690        690         0           0       1.6  -
      ramp     2028-02-29         600        600         0           0       1.6  -
      low      2027-05-21         780        780         0           0       0.2  -
      roof     2027-05-21         780        780         0           0       1.6  -
      mid      2027-05-21         780        780         0           0       0.2  -
      ramp     2027-05-21         660        660         0           0       1.6  -
      high     2027-05-21         780        780         0           0       0.4  -

      """
    expect two_towers.run("{mumbai} --date 2028-02-29 --date 2027-05-21 --step 30 --lit-share 100")
      == CommandResult { stdout: expected }
    expect saved_pictures() == ["out/day-2027-05-21.png", "out/day-2028-02-29.png"]
  })
}

test "a site may be south and west, with a clock that's behind UTC" with scenarios {
  with_tool(() => {
    expected = """
      balcony  date        min-before  min-after  min-lost  min-gained  texel-cm  lost-at
      roof     2027-12-21         765        765         0           0       1.6  -
      ramp     2027-12-21         645        645         0           0       1.6  -
      high     2027-12-21         765        765         0           0       0.4  -
      mid      2027-12-21         675        765         0          90       0.2  -
      low      2027-12-21         555        675        90         210       0.2  10:45-11:30,13:00-13:45

      """
    expect two_towers.run("--site -12.05,-77.04 --utc-offset -05:00 --date 2027-12-21 --step 15")
      == CommandResult { stdout: expected }
  })
}

// The work buries all of one balcony's samples in a slab, and just three quarters of the other's.
test "a polar day can be lost whole, and a polar night has no sun to lose" with scenarios {
  with_tool(() => {
    lid = block_text(vec3(-1.0, 20.0, 3.9), vec3(1.0, 22.0, 4.1))
    job = Job {
      ..two_towers,
      before: shed,
      after: shed + lid + block_text(vec3(-1.6, 20.4, 4.99), vec3(0.6, 20.6, 5.03)),
      floors: "quarter -2,20,5 2,20,5 2,21,5\nlid -1,20,4 1,20,4 1,22,4\n",
    }

    expected = """
      balcony  date        min-before  min-after  min-lost  min-gained  texel-cm  lost-at
      lid      2027-06-21        1440          0      1440           0       0.2  00:00-24:00
      quarter  2027-06-21        1440       1440         0           0       0.2  -
      quarter  2027-12-21           0          0         0           0       0.0  -
      lid      2027-12-21           0          0         0           0       0.0  -

      """
    days = "--site 78.22,15.63 --utc-offset +01:00 --date 2027-06-21 --date 2027-12-21 --step 60"
    expect job.run(days) == CommandResult {
      stdout: expected,
      stderr: warning("quarter", "5.030") + warning("lid", "4.100"),
    }
  })
}

// The sun is up from 07:10 to 18:02.
test "a day's row agrees with --at, whatever other dates and balconies are asked for"
    with scenarios {
  with_tool(() => {
    times = List.filled_by(11, i => "--at {(7 + i).zero_pad(2)}:30").join(" ")
    moments = rows_of(two_towers.run("{mumbai} --date 2027-12-21 {times}"), "mid")[..11]
    had_sun = moments.map(row => row[3] != "0" or row[5] != "0")
    has_sun = moments.map(row => row[3] != "0" or row[6] != "0")

    just_mid = Job { ..two_towers, floors: five_floors.lines()[2] }
    alone = rows_of(just_mid.run("{mumbai} --date 2027-12-21 --step 60"), "mid")[0]
    expect alone[2..4] == [had_sun, has_sun].map(hours => "{60 * hours.count(lit => lit)}")[..]
    together = two_towers.run("{mumbai} --date 2027-06-21 --date 2027-12-21 --step 60")
    expect rows_of(together, "mid")[1] == alone
  })
}

// The picture is one pixel, on a street that's raised to the height of a balcony. The table above
// says that "high" loses 4 hours, "mid" gains 70 minutes, and "low" goes from none to 280.
test "a day's pixel shows what its own point loses or gains" with scenarios {
  (x, y, z, color) = each(
    (0, 21, 18, [120, 12, 36]),
    (0, 20, 3, [255, 208, 30]),
    (0, 15, 3, [168, 118, 0]),
    (0, 21, 61, [246, 238, 222]),
  )

  with_tool(() => {
    view = "--eye {x},{y},{z + 1} --look-at {x},{y},{z} --ground {z} --width 1 --height 1"
    expect two_towers.run("{mumbai} --date 2027-12-21 {view}").exit_code == 0
    expect read_file_bytes("out/day-2027-12-21.png")
      == png.encode(1, 1, [[u8(color[0]), u8(color[1]), u8(color[2])]])
  })
}

test "a day prints nothing without balconies, or if its picture can't be saved" with scenarios {
  with_tool(() => {
    expect moved_wall.run("{mumbai} --date 2027-12-21 --step 60") == CommandResult {}
    expect saved_pictures() == ["out/day-2027-12-21.png"]
    result = wall_and_floors.run("{mumbai} --date 2027-12-21 --step 60 --out floors")
    expect result.exit_code == 3 and result.stdout == ""
  })
}

// Looking up from above the towers, every pixel is sky.
test "a day's picture has its own date's key below the view, if it's wide enough" with scenarios {
  (width, height) = each((639, 3), (640, 3 + 148))
  camera = camera_at(vec3(0.0, 0.0, 99.0), vec3(0.0, 1.0, 100.0), 75.0, width, 3)
  sky = picture.paint_day(View(camera, Mesh {}), List.filled(width * 3, day.Minutes {}))
  with_tool(() => {
    view = "--eye 0,0,99 --look-at 0,1,100 --width {width} --height 3"
    expect two_towers.run("{mumbai} --date 2027-06-21 --date 2027-12-21 --step 60 {view}").exit_code
      == 0
    expect read_file_bytes("out/day-2027-12-21.png")
      == png.encode(width, height, sky + key.paint(midwinter, width))
  })
}
