import math { tau }
import random
import time
import vectors { vec3 }
import ./geometry { Vector }

// README.md allows 0.05 degrees. The references here have errors of their own, so this asks more.
const tolerance = 0.02

fn date_of(text: Str) -> Date { time.Date.parse(text) else panic("it's a date") }

fn degrees_between(a: Vector, b: Vector) -> F64 { a.cross(b).length().atan2(a.dot(b)).to_degrees() }

expect Location.read("-12.05,-77.04") == Location { latitude: -12.05, longitude: -77.04 }
expect Location.read("90,-180") == Location { latitude: 90.0, longitude: -180.0 }

test "a site has to be on Earth" {
  expect Location.read(
    each("19", "90.1,0", "-91,0", "0,180.1", "0,-181", "nan,0", "0,inf", "1,2,3")
  ) is none
}

// This is the worked example in NREL's Solar Position Algorithm, before refraction is added.
test "the sun is where NREL puts it over Golden, Colorado" {
  location = Location { latitude: 39.742476, longitude: -105.1786 }
  almanac = Almanac { location, utc_offset: UtcOffset { minutes: -7 * 60 } }
  sun = almanac.sun_at(date_of("2003-10-17"), 12 * 3600 + 30 * 60 + 30) else panic("it's midday")
  expected = Sun { azimuth: 194.34024, altitude: 39.872046 }
  expect degrees_between(sun.direction(), expected.direction()) < tolerance
}

test "at a solstice, one pole has the sun all day and the other has none" {
  (date, latitude) = each(("1950-06-21", 90.0), ("2100-12-21", -90.0))
  summer = Almanac {
    location: Location { latitude, longitude: 0.0 },
    utc_offset: UtcOffset { minutes: 0 },
  }

  winter = Almanac { ..summer, location: Location { latitude: -latitude, longitude: 0.0 } }
  for hour in 0..24 {
    expect summer.sun_at(date_of(date), hour * 3600) is some(sun)
      and (sun.altitude - 23.44).abs() < tolerance
    expect winter.sun_at(date_of(date), hour * 3600) is none
  }
}

test "a step's sun is at its middle, even where that's half a minute" {
  almanac = Almanac {
    location: Location { latitude: 78.22, longitude: 15.63 },
    utc_offset: UtcOffset { minutes: 60 },
  }

  midsummer = date_of("2027-06-21")
  suns = almanac.suns_on(midsummer, 15)
  expect suns.size == 96 and not suns.has(none)
  expect suns[0] == almanac.sun_at(midsummer, 7 * 60 + 30)
  expect suns[95] == almanac.sun_at(midsummer, 23 * 3600 + 52 * 60 + 30)
}

// Turns a vector about z, by an angle in radians.
fn spun(v: Vector, angle: F64) -> Vector {
  vec3(v.x * angle.cos() - v.y * angle.sin(), v.x * angle.sin() + v.y * angle.cos(), v.z)
}

// A model that shares no formula with the almanac. It solves Kepler's equation for JPL's elements
// of the Earth's orbit, and turns the result by the IAU's precession and Earth rotation angle.
fn model_direction(site: Location, utc: Moment) -> Vector {
  days = (utc - date_of("2000-01-01").start_of_day()).float_seconds() / 86_400.0 - 0.5
  t = days / 36_525.0
  eccentricity = 0.01671123 - 0.00004392 * t
  perihelion = (102.93768193 + 0.32327364 * t).to_radians()
  mean = (100.46457166 + 35_999.37244981 * t).to_radians() - perihelion
  var eccentric = mean
  for _ in 0..9 { eccentric = mean + eccentricity * eccentric.sin() }
  minor_axis = (1.0 - eccentricity * eccentricity).sqrt()
  earth = vec3(eccentric.cos() - eccentricity, minor_axis * eccentric.sin(), 0.0)

  arcsecond = tau / 1_296_000.0
  ecliptic = spun(-earth, perihelion + (5028.796 * t - 20.5) * arcsecond)
  tilt = (84_381.406 - 46.837 * t) * arcsecond
  equatorial = vec3(ecliptic.x, ecliptic.y * tilt.cos(), ecliptic.y * tilt.sin())
  rotation = tau * (0.779057273264 + 1.00273781191135448 * days) + 4612.157 * t * arcsecond
  toward_sun = spun(equatorial, -rotation)

  (latitude, longitude) = (site.latitude.to_radians(), site.longitude.to_radians())
  zenith = spun(vec3(latitude.cos(), 0.0, latitude.sin()), longitude)
  east = spun(vec3(0.0, 1.0, 0.0), longitude)
  vec3(toward_sun.dot(east), toward_sun.dot(zenith.cross(east)), toward_sun.dot(zenith))
}

test "the sun is where Kepler's laws put it, at any place, date and time" (
  seed: u32,
  utc_offset: UtcOffset,
) {
  var rng = random.new(seed)
  (first, last) = (date_of("1950-01-01"), date_of("2100-12-31"))
  for _ in 0..100 {
    latitude = [-90.0, 90.0, 180.0 * rng.float() - 90.0][min(rng.below(10), 2)]
    longitude = [-180.0, 180.0, 360.0 * rng.float() - 180.0][min(rng.below(10), 2)]
    between = first.plus_days(rng.below(time.days_between(first, last))) else panic("it's a date")
    date: Date = [first, last, between][min(rng.below(10), 2)]
    seconds = rng.below(86_400)

    location = Location { latitude, longitude }
    utc = date.start_of_day() + 1s * seconds - 1m * utc_offset.minutes
    expected = model_direction(location, utc)
    if (Almanac { location, utc_offset }).sun_at(date, seconds) is some(sun) {
      expect degrees_between(sun.direction(), expected) < tolerance
      expect Sun.read("{sun}") == sun
    } else {
      expect expected.z < tolerance.to_radians()
    }
  }
}
