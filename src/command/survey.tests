// Runs the command on a drawn scene that each file rounds in its own way, and counts what changes.
import random { Rng }
import vectors { vec3 }
import ../blocks { Face }
import ../exports { obj_text, point_text, to_centimeters, turned }
import ../geometry { Vector }
import ../main { Job, colors_of, rows_of }
import ../sun { Sun }
import ../tracer { Site, jitter }

// Where a drawn scene is put. BEFORE has it up to 1 cm from there, and AFTER rounds it to
// centimeters, so the files differ by under 2 cm.
pub data Survey { center: Vector, angle: F64, error: Vector }

pub fn Survey.new(edit rng: Rng, site: Site) -> Survey {
  error = jitter(edit rng).normalize_or_zero() * (0.01 * rng.float())
  Survey { center: site.center + jitter(edit rng), angle: 7.0 * rng.float(), error }
}

fn Survey.place(self, point: Vector) -> Vector { @center + turned(point, @angle) }

// What a run shows. `lost` and `gained` add up the changed pixels and the changed samples.
pub data Changes { lost: Int = 0, gained: Int = 0, green: Int = 0 }

// The viewer is near the origin, where the maps are finest, and looks north. One balcony is on the
// roof of `house`, and one is in the yard behind it.
pub fn Survey.changes(self, before: [Face], after: [Face], sun: Sun, options: Str = "") -> Changes {
  floors = [("roof", vec3(-2.0, 4.0, 3.0)), ("yard", vec3(-2.0, 9.0, 0.0))].map(((name, start)) => {
    corners = [start, start + vec3(4.0, 0.0, 0.0), start + vec3(4.0, 3.0, 0.0)]
    "{name} " + corners.map(corner => point_text(@place(corner))).join(" ")
  })

  (eye, target) = (@place(vec3(1.0, -1.0, 6.0)), @place(vec3(0.0, 4.0, 2.0)))
  azimuth = (sun.azimuth - @angle.to_degrees() + 720.0) % 360.0
  job = Job {
    before: obj_text(before, point => @place(point) + @error),
    after: obj_text(after, point => to_centimeters(@place(point))),
    floors: floors.join("\n"),
  }

  result = job.run(
    "--eye {point_text(eye)} --look-at {point_text(target)} --width 24 --height 16 "
      + "--sun {azimuth},{sun.altitude} {options}"
  )

  expect result.exit_code == 0
  colors = colors_of("sun-{azimuth}-{sun.altitude}")
  rows = rows_of(result, "roof") + rows_of(result, "yard")
  counts = rows.map(row => row[2..7].map(word => word.to_int() else panic("it's a count")))
  Changes {
    lost: colors.count(color => color.shows_less_sun()) + counts.sum(row => row[3]),
    gained: colors.count(color => color.shows_more_sun()) + counts.sum(row => row[4]),
    green: colors.count(color => color == :green),
  }
}
