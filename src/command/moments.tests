// The counts and the pictures of a moment, which is --date with --at.
import server/scenarios { CommandResult, read_file_bytes }
import ../almanac { Almanac, Location }
import ../calendar { UtcOffset }
import ../main { refusal, saved_pictures, with_tool }
import ./jobs { midwinter, mumbai, two_towers }

test "--at counts the samples at each moment, in the order given" with scenarios {
  with_tool(() => {
    expected = """
      balcony  sun               samples  always-lit  always-shaded  newly-shaded  newly-lit  texel-cm
      low      2027-12-21T15:00        4           0              4             0          0       0.2
      low      2027-12-21T12:30        4           0              0             0          4       0.2
      low      all                     8           0              4             0          4       0.2
      roof     2027-12-21T15:00        4           4              0             0          0       1.6
      roof     2027-12-21T12:30        4           4              0             0          0       1.6
      roof     all                     8           8              0             0          0       1.6
      mid      2027-12-21T15:00        4           0              2             2          0       0.2
      mid      2027-12-21T12:30        4           4              0             0          0       0.2
      mid      all                     8           4              2             2          0       0.2
      ramp     2027-12-21T15:00        6           6              0             0          0       1.6
      ramp     2027-12-21T12:30        6           6              0             0          0       1.6
      ramp     all                    12          12              0             0          0       1.6
      high     2027-12-21T15:00        4           0              0             4          0       0.4
      high     2027-12-21T12:30        4           4              0             0          0       0.2
      high     all                     8           4              0             4          0       0.4

      """
    expect two_towers.run("{mumbai} --date 2027-12-21 --at 15:00 --at 12:30")
      == CommandResult { stdout: expected }
    expect saved_pictures() == ["out/sun-2027-12-21-1230.png", "out/sun-2027-12-21-1500.png"]
  })
}

test "moments go date by date, from the first year allowed to the last" with scenarios {
  with_tool(() => {
    result = two_towers.run("{mumbai} --at 15:00 --date 2100-12-31 --date 1950-01-01 --at 09:05")
    expect result.stdout.lines()[1..6].map(row => row.words().list()[1])
      == ["2100-12-31T15:00", "2100-12-31T09:05", "1950-01-01T15:00", "1950-01-01T09:05", "all"]
    expect saved_pictures()[0] == "out/sun-1950-01-01-0905.png"
  })
}

const mumbai_almanac = Almanac {
  location: Location { latitude: 19.08, longitude: 72.88 },
  utc_offset: UtcOffset { minutes: 330 },
}

test "a moment's picture is the one that --sun gives for its sun" with scenarios {
  sun = mumbai_almanac.sun_at(midwinter, 15 * 3600) else panic("it's afternoon")
  with_tool(() => {
    expect two_towers.run("{mumbai} --date 2027-12-21 --at 15:00 --width 640").exit_code == 0
    expect two_towers.run("--sun {sun} --width 640").exit_code == 0
    expect read_file_bytes("out/sun-2027-12-21-1500.png") is some(file)
      and read_file_bytes("out/sun-{sun.azimuth}-{sun.altitude}.png") == file
  })
}

test "a moment after sunset is refused, and no other moment's picture is saved" with scenarios {
  (moments, at) = each(
    ("--date 2027-12-21 --at 12:30 --at 19:00", "19:00"),
    ("--date 2027-06-21 --date 2027-12-21 --at 18:30", "18:30"),
  )

  with_tool(() => {
    expect two_towers.run("{mumbai} {moments}")
      == refusal("--at: the sun isn't above the horizon at {at} on 2027-12-21")
    expect saved_pictures() == []
  })
}
