// Where the sun is in the sky.
import vectors { vec3 }
import ./geometry { Vector }

// In degrees. The azimuth is clockwise from north, and the altitude is up from the horizon.
pub data Sun { azimuth: F64, altitude: F64 }

pub Sun is Shown {
  fn text(self) -> Text { "{@azimuth},{@altitude}" }
}

pub Sun is FromText {
  misfit = "must be AZIMUTH,ALTITUDE in degrees: 0 to 360, and above 0 up to 90"

  fn read(text: Str) -> Sun? {
    (first, second) = text.cut(',')
    sun = Sun { azimuth: try first.to_float(), altitude: try (try second).to_float() }
    if 0.0 <= sun.azimuth <= 360.0 and 0.0 < sun.altitude <= 90.0 { sun } else { none }
  }
}

// Points toward the sun, and has a length of 1.
pub fn Sun.direction(self) -> Vector {
  azimuth = @azimuth.to_radians()
  altitude = @altitude.to_radians()
  vec3(azimuth.sin() * altitude.cos(), azimuth.cos() * altitude.cos(), altitude.sin())
}
