// The marked balconies, and the points on their floors that are sampled.
import ./geometry { Vector, parse_point, up }
import ./lines
import ./shadow { Surface }

// Samples are this many meters above the marked floor, so that rounding the corners' heights to a
// centimeter can't bury them in the slab.
const clearance = 0.01

// The floor is a parallelogram, with the sides `along` and `across` from `corner`.
pub data Balcony { name: Text, corner: Vector, along: Vector, across: Vector, normal: Vector }

pub table Problem | message: Str {
  bad_line        | "expected a name and three corners, each X,Y,Z and between -1e8 and 1e8"
  repeated_name   | "an earlier balcony has the same name"
  no_area         | "the corners are in a line"
  too_steep       | "the floor slopes by more than 45 degrees (z has to be up)"
}

pub data Error { line: Int, problem: Problem }

// Each line has a name and three corners, in order around the floor. A # begins a comment.
pub fn parse(text: Str) -> List<Balcony> {
  var balconies = List<Balcony>(), names = Set<Text>()
  lines.each_in(text, (line, bytes) => {
    words = (bytes.utf8() else panic("text is only cut between characters")).words().list()
    if words.is_empty() { return }
    balcony = parse_balcony(words) catch problem { fail Error { line, problem } }
    if names.has(balcony.name) { fail Error { line, problem: :repeated_name } }
    names.add(balcony.name)
    balconies.push(balcony)
  })

  balconies
}

fn parse_balcony(words: [Str]) -> Balcony {
  [name, first, second, third] = words else fail Problem.bad_line
  (some(a), some(b), some(c)) =
    (parse_point(first), parse_point(second), parse_point(third)) else fail Problem.bad_line
  (along, across) = (b - a, c - b)
  area = along.cross(across)

  // Reading decimals as floats can change the area by this much.
  magnitude = a.abs().max(b.abs()).max(c.abs()).length()
  doubt = 4.0 * F64.epsilon() * magnitude * (along.length() + across.length())
  if area.length() <= doubt { fail Problem.no_area }
  if area.z.abs() < area.xy().length() - doubt { fail Problem.too_steep }
  normal = area.normalize() else fail Problem.no_area
  Balcony { name, corner: a, along, across, normal: normal * normal.z.sign() }
}

// The most that samples may be apart, in meters.
pub type Spacing = F64 where 0.001 <= it <= 1000.0, "must be from 0.001 to 1000"

// Every sample is held in memory, at about 100 bytes each.
pub const max_samples = 50_000_000

pub type TooManySamples {}

// The samples of balcony `i` are `surfaces[bounds[i]..bounds[i + 1]]`.
pub type Samples { pub readonly surfaces: List<Surface>, pub readonly bounds: List<Int> }
  claim @bounds.size > 0 and @bounds[0] == 0 and @bounds[@bounds.size - 1] == @surfaces.size
  claim every i in 1..@bounds.size { 0 <= @bounds[i - 1] < @bounds[i] <= @surfaces.size }

pub fn Samples.of_balcony(self, i: Int) -> [Surface] { @surfaces[@bounds[i]..@bounds[i + 1]] }

// Cuts each floor into equal cells, and takes the center of each.
pub fn sample(balconies: [Balcony], spacing: Spacing) -> Samples {
  claim if succeeds { result.bounds.size == balconies.size + 1 }

  var surfaces = List<Surface>(), bounds: List<Int> = [0]
  for balcony in balconies {
    columns = cells_in(balcony.along, spacing)
    rows = cells_in(balcony.across, spacing)
    if i128(columns) * rows > max_samples - surfaces.size { fail TooManySamples {} }
    for cell in 0..columns * rows {
      along = balcony.along * ((F64(cell % columns) + 0.5) / F64(columns))
      across = balcony.across * ((F64(cell / columns) + 0.5) / F64(rows))
      point = balcony.corner + along + across + up * clearance
      surfaces.push(Surface { point, normal: balcony.normal })
    }

    bounds.push(surfaces.size)
  }

  Samples { surfaces, bounds }
}

fn cells_in(side: Vector, spacing: Spacing) -> Int {
  // Without the allowance, a side of 1.2 m that was rounded up would get 13 cells of 10 cm.
  cells = (side.length() / spacing - 1e-4).ceil().to_int() else panic("a side is finite")
  max(cells, 1)
}
