// Works out where the sun is, from a place on Earth and its clock.
//
// The formulas are from Meeus's Astronomical Algorithms, chapters 12, 13 and 25, and are good to
// about 0.01 degrees. Parallax and the slowing of the Earth's spin are left out, since each is
// under 0.003 degrees.
import ./calendar { Date, Step, UtcOffset, minutes_per_day }
import ./sun { Sun }

// In degrees north and east.
pub data Location { latitude: F64, longitude: F64 }

pub Location is Shown {
  fn text(self) -> Text { "{@latitude},{@longitude}" }
}

pub Location is FromText {
  misfit = "must be LAT,LON in degrees: -90 to 90 north, and -180 to 180 east"

  fn read(text: Str) -> Location? {
    (first, second) = text.cut(',')
    (latitude, longitude) = (try first.to_float(), try (try second).to_float())
    if latitude.abs() <= 90.0 and longitude.abs() <= 180.0 {
      Location { latitude, longitude }
    } else {
      none
    }
  }
}

pub data Almanac { location: Location, utc_offset: UtcOffset }

// The formulas count from noon UTC on 2000-01-01, which is this many days into 1970.
const epoch = 10_957.5

// The sun's center, without refraction, some seconds after the local midnight that begins `date`.
// Returns none if it's at or below the horizon.
pub fn Almanac.sun_at(self, date: Date, seconds: Int) -> Sun? {
  claim if result is some(sun) { sun.altitude > 0.0 }

  days = F64(date.day_number()) - epoch + F64(seconds - 60 * @utc_offset.minutes) / 86_400.0
  sun = seen_from(@location, point_under_sun(days))
  if sun.altitude > 0.0 { sun } else { none }
}

// The sun at the middle of each of a day's steps.
pub fn Almanac.suns_on(self, date: Date, step: Step) -> List<Sun?> {
  // The steps make up just the day.
  claim result.size * step == minutes_per_day

  List.filled_by(minutes_per_day / step, i => @sun_at(date, 60 * step * i + 30 * step))
}

// Where the sun is overhead, some days after the epoch. The longitude may be off by whole turns.
fn point_under_sun(days: F64) -> Location {
  centuries = days / 36_525.0
  mean_longitude = 280.46646 + (36_000.76983 + 0.0003032 * centuries) * centuries
  anomaly = 357.52911 + (35_999.05029 - 0.0001537 * centuries) * centuries
  equation_of_center = (1.914602 - 0.004817 * centuries) * sine(anomaly)
    + (0.019993 - 0.000101 * centuries) * sine(2.0 * anomaly)
    + 0.000289 * sine(3.0 * anomaly)
  moon_node = 125.04 - 1934.136 * centuries
  nutation = -0.00478 * sine(moon_node)
  aberration = -0.00569
  longitude = mean_longitude + equation_of_center + nutation + aberration
  obliquity = 23.439291 - 0.0130042 * centuries + 0.00256 * cosine(moon_node)

  declination = (sine(obliquity) * sine(longitude)).asin().to_degrees()
  right_ascension = (cosine(obliquity) * sine(longitude)).atan2(cosine(longitude)).to_degrees()
  sidereal_time = 280.46061837 + 360.98564736629 * days + nutation * cosine(obliquity)
  Location { latitude: declination, longitude: right_ascension - sidereal_time }
}

fn seen_from(site: Location, under_sun: Location) -> Sun {
  apart = under_sun.longitude - site.longitude
  east = cosine(under_sun.latitude) * sine(apart)
  outward = cosine(under_sun.latitude) * cosine(apart)  // from the Earth's axis
  north = sine(under_sun.latitude) * cosine(site.latitude) - outward * sine(site.latitude)
  upward = sine(under_sun.latitude) * sine(site.latitude) + outward * cosine(site.latitude)
  bearing = east.atan2(north).to_degrees()
  Sun {
    azimuth: if bearing < 0.0 { bearing + 360.0 } else { bearing },
    altitude: upward.atan2(east.hypot(north)).to_degrees(),
  }
}

fn sine(degrees: F64) -> F64 { degrees.to_radians().sin() }
fn cosine(degrees: F64) -> F64 { degrees.to_radians().cos() }
