import random
import vectors { vec3 }
import ./tracer { Site, jitter }

test "reads corners that run either way around" {
  balconies = parse("# Wing A\n\nA-1 0,0,3 2,0,3 2,1,3\r\n  गच्ची 2,1,6 2,0,6 0,0,6 # roof\n")
  expect balconies.map(balcony => balcony.name) == ["A-1", "गच्ची"]
  expect balconies.all(balcony => balcony.normal == up)
}

expect parse("a 0,0,0 1,0,0") fails Error { line: 1, problem: :bad_line }
expect parse("\na 0,0,0 1,0,0 1,1") fails Error { line: 2, problem: :bad_line }
expect parse("a 0,0,0 1,0,0 2,0,0") fails Error { line: 1, problem: :no_area }
expect parse("a 0,3,0 1,3,0 1,3,1") fails Error { line: 1, problem: :too_steep }

expect parse("a 0,0,0 1,0,0 1,1,0\na 0,0,3 1,0,3 1,1,3") fails Error {
  line: 2,
  problem: :repeated_name,
}

test "samples are the centers of equal cells, and even a tiny floor has one" {
  samples = sample(parse("a 0,0,0 2,0,0 2,1.5,0\nb 0,0,0 0,0.5,0 1e-9,0.5,0"), 1.0)
  expect samples.bounds == [0, 4, 5]
  expect samples.surfaces.map(surface => surface.point) == [
    vec3(0.5, 0.375, 0.01),
    vec3(1.5, 0.375, 0.01),
    vec3(0.5, 1.125, 0.01),
    vec3(1.5, 1.125, 0.01),
    vec3(5e-10, 0.25, 0.01),
  ]
}

test "a floor has as many samples wherever it is" (x: u16) {
  text = "a {x}.1,2100000.1,3 {Int(x) + 3}.1,2100000.1,3 {Int(x) + 3}.1,2100001.3,3"
  expect sample(parse(text), 0.1).surfaces.size == 30 * 12
}

expect sample(parse("a -1e8,-1e8,0 1e8,-1e8,0 1e8,1e8,0"), 0.001) fails TooManySamples {}

test "a floor may slope by 45 degrees, and no more" {
  expect parse("\u{feff}a 0,0,0 1,0,0 1,1,1").map(balcony => balcony.name) == ["a"]
  expect parse("a 0,0,0 1,0,0 1,1,1.001") fails Error { line: 1, problem: :too_steep }
}

test "samples are never farther apart than the spacing, or closer than they need be" (
  millimeters: u16,
) {
  if millimeters == 0 { return }
  text = "a 0,0,0 0.1,0,0 0.1,{F64(millimeters) / 1000.0},0"
  expect sample(parse(text), 0.1).surfaces.size == Int(millimeters).ceil_div(100)
}

test "every line is read and counted, however each one ends" (seed: u32) {
  var rng = random.new(seed), text = ""
  for line in ["# Wing A", "a 0,0,3 2,0,3 2,1,3 # first", " ", "b 0,0,6 2,0,6 2,1,6"] {
    text.add(line + ["\n", "\r\n", "\r"][rng.below(3)])
  }

  expect parse(text).map(balcony => balcony.name) == ["a", "b"]
  expect parse(text + "c") fails Error { line: 5, problem: :bad_line }
}

expect parse("a 0,0,3 1.1,0.3,3 3.3,0.9,3") fails Error { line: 1, problem: :no_area }
expect parse("a 0,0.1,0.3 1,0.1,0.3 1,0.3,0.5").size == 1

// The corners are in centimeters from the site's center, and are written as exact decimals.
fn line_at(site: Site, corners: [Vector]) -> Text {
  points = corners.map(corner => site.center + corner / 100.0)
  "a " + points.map(p => "{p.x.to_fixed(2)},{p.y.to_fixed(2)},{p.z.to_fixed(2)}").join(" ")
}

test "a floor at either limit is judged as it's written, wherever it is" (seed: u32, site: Site) {
  var rng = random.new(seed)
  start = (jitter(edit rng) * 9000.0).map(F64.round)
  level = vec3(F64(1 + rng.below(99)), F64(rng.below(99)), 0.0)
  (second, third) = (start + level, start + level * 3.0)
  expect parse(line_at(site, [start, second, third])) fails Error { line: 1, problem: :no_area }
  expect parse(line_at(site, [start, second, third + vec3(0.0, 1.0, 0.0)])).size == 1

  foot = start + vec3(400.0, -300.0, 0.0)
  top = foot + vec3(3.0, 4.0, 5.0) * F64(1 + rng.below(99))
  expect parse(line_at(site, [start, foot, top])).size == 1
  expect parse(line_at(site, [start, foot, top + up])) fails Error { line: 1, problem: :too_steep }
}
