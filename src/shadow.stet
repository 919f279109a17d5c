// Asks shadow maps whether the sun reaches some points, before and after the work.
//
// No map is ever held whole. The points are placed first, which shows what part of each strip of
// rows will be read. A core then draws just that part, answers its lookups while it's still in the
// cache, and drops it. The plan depends only on the points, so both scenes use the same texels.
import parallel
import vectors { vec3 }
import ./bins { Bins }
import ./cascade { Cell, Level, MapSize, Texel, level_count }
import ./exposure { Exposure }
import ./geometry { Frame, Vector }
import ./mesh { Mesh, corners_of }
import ./raster { Span, Window }
import ./sun { Sun }

const strip_rows = 16
const lanes = 8

// A point is lifted off its surface by this many texels. A texel's center is at most 0.72 from any
// of its points, so a flat surface can't shade itself at any angle. Together they make the bound of
// 1.5 texels that README.md gives.
const lift = 0.75

// A point is shaded only by what's nearer to the sun by this many texels, and this share of the
// point's depth, which covers an F32's rounding.
const depth_margin = 0.5
const relative_depth_margin = 1e-6

// A surface gets no sun unless the cosine between them is above this, which only rounding reaches.
const edge_on = 1e-9

// The normal has a length of 1, and is on the side that's being asked about.
pub data Surface { point: Vector, normal: Vector }

// Where one sun's maps are. A depth is in meters along the light, and has no near or far limit.
pub type Maps { frame: Frame, size: MapSize }

pub fn Maps.new(sun: Sun, viewer: Vector, size: MapSize) -> Maps {
  Maps { frame: Frame.looking(viewer, -sun.direction()), size }
}

// The width in meters of the texels that a surface's answer rests on.
pub fn Maps.texel_width_at(self, surface: Surface) -> F64 {
  claim result > 0.0

  cascade.texel_width(@size, @probe(surface).scale)
}

inline fn Maps.cell_at(self, local: Vector) -> Cell {
  per_meter = F64(@size) / cascade.finest_width
  x = (local.x * per_meter).floor().to_int() else panic("coordinates are finite")
  y = (local.y * per_meter).floor().to_int() else panic("coordinates are finite")
  Cell { x, y }
}

inline fn Maps.texel_at(self, local: Vector) -> Texel {
  cascade.locate(@size, @cell_at(local)) else panic("the coarsest map covers every coordinate")
}

// Where a surface's point is in the sun's frame, once it's lifted for the map at `level`.
spec fn Maps.lifted(self, surface: Surface, level: Level) -> Vector {
  height = lift * cascade.texel_width(@size, level)
  @frame.local_point(surface.point) + @frame.local_direction(surface.normal) * height
}

// The texel to read for a surface, and the least depth there that leaves the surface lit. `scale`
// is the level whose texels the lift and the margin were measured in.
type Probe { texel: Texel, lit_depth: F32, scale: Level }

inline fn Maps.probe(self, surface: Surface) -> Probe {
  // The lookup uses the finest map that covers it.
  claim cascade.is_finest_for(@size, @cell_at(@lifted(surface, result.scale)), result.texel)

  // A coarser texel than the lift allows for would let a surface shade itself, and would be
  // reported as finer than it is.
  claim result.texel.level <= result.scale

  // The lift is for the point's own map, unless a smaller one had already crossed into this map.
  claim result.scale == @texel_at(@frame.local_point(surface.point)).level
    or any finer in 0..result.scale { @texel_at(@lifted(surface, finer)).level == result.scale }

  normal = @frame.local_direction(surface.normal)
  point = @frame.local_point(surface.point)
  var level = @texel_at(point).level
  loop {
    texel_width = cascade.texel_width(@size, level)
    lifted = point + normal * (lift * texel_width)
    texel = @texel_at(lifted)
    if texel.level <= level {
      margin = depth_margin * texel_width + relative_depth_margin * lifted.z.abs()
      return Probe { texel, lit_depth: F32(lifted.z - margin), scale: level }
    }

    level = texel.level  // The lift crossed into a coarser map, which needs a larger one.
  }
}

// The strips of all the maps are numbered together, from the finest map's top.
fn Maps.strips_per_map(self) -> Int { @size / strip_rows }

inline fn Maps.strip_of(self, level: Level, row: Int) -> Int {
  level * @strips_per_map() + (row + @size / 2) / strip_rows
}

fn Maps.level_of(self, strip: Int) -> Int { strip / @strips_per_map() }

type Lookup { surface: u32, x: i16, y: i16, lit_depth: F32 }

// Returns the lookup for a numbered surface, and the strip that has to answer it.
inline fn Maps.lookup_for(self, number: u32, surface: Surface) -> (Int, Lookup) {
  spec chosen = @probe(surface)

  // The strip is drawn from the chosen map, and the lookup reads the chosen texel there.
  claim 0 <= result.0 and @level_of(result.0) == chosen.texel.level
  claim result.1.surface == number and result.1.x == chosen.texel.x and result.1.y == chosen.texel.y

  Probe { texel, lit_depth, .. } = @probe(surface)
  (@strip_of(texel.level, texel.y), Lookup { surface: number, x: texel.x, y: texel.y, lit_depth })
}

// One map that has lookups. `window` holds all of them, and `reach` is half the map's width in
// meters.
type UsedMap { level: Level, window: Window, reach: F64, per_meter: F64 }

pub type Plan {
  maps: Maps,
  surface_count: Size,
  lookups: Bins<Lookup>,  // by strip
  windows: List<Window>,  // the part of each strip that its lookups read
  used: List<UsedMap>,
}

// Plans a lookup for each number in 0..count. One that has no surface counts as shaded.
pub fn Maps.plan(self, count: u32, surface_at: pure fn(Int) -> Surface?) -> Plan {
  claim result.surface_count == count

  strip_count = level_count * @strips_per_map()
  lookups = bins.fill<Lookup>(strip_count, count, (i, edit strips) => {
    surface = surface_at(i) else return
    if surface.normal.dot(@frame.forward) > -edge_on { return }  // It faces away from the sun.
    (strip, lookup) = @lookup_for(u32(i), surface)
    strips[strip].push(lookup)
  })

  windows = parallel.filled_by(strip_count, strip => {
    var window = Window.empty()
    lookups.each_in(strip, lookup => { window = window.union(Window.cell(lookup.x, lookup.y)) })
    window
  })

  var used = List<UsedMap>()
  for level in 0..level_count {
    var window = Window.empty()
    for i in 0..@strips_per_map() {
      window = window.union(windows[level * @strips_per_map() + i])
    }

    if window.is_empty() { continue }
    width = cascade.texel_width(@size, level)
    used.push(UsedMap { level, window, reach: width * F64(@size / 2), per_meter: 1.0 / width })
  }

  Plan { maps: self, surface_count: count, lookups, windows, used }
}

// Says what the work does to each of the plan's surfaces.
pub fn Plan.compare(self, before: Mesh, after: Mesh) -> List<Exposure> {
  claim result.size == @surface_count
  claim if identical(before, after) {
    every sample in result { sample is :always_lit | :always_shaded }
  }

  lit_before = @sunlit(before)
  lit_after = @sunlit(after)
  List.filled_by(@surface_count, i => exposure.classify(lit_before[i], lit_after[i]))
}

fn Plan.sunlit(self, mesh: Mesh) -> List<Bool> {
  points = parallel.map(mesh.vertices, vertex => @maps.frame.local_point(vertex))
  casters = bins.fill<u32>(@windows.size, mesh.triangles.size, (i, edit strips) => {
    [a, b, c] = corners_of(mesh.triangles[i], points)
    @each_strip_under(a.min(b).min(c), a.max(b).max(c), strip => strips[strip].push(u32(i)))
  })

  answers = parallel.filled_by(@windows.size, strip => @lit_in_strip(strip, mesh, points, casters))
  var is_lit = List.filled(@surface_count, false)
  for lit_surfaces in answers {
    for surface in lit_surfaces { is_lit[surface] = true }
  }

  is_lit
}

// Visits each strip that reads a texel in the box. Depth plays no part, and nor does the view.
inline fn Plan.each_strip_under(self, low: Vector, high: Vector, visit: fn(Int)) {
  distance = max(max(low.x, -high.x), max(low.y, -high.y))
  for map in reverse @used {
    if distance > map.reach { break }  // Most triangles are outside all of the finer maps.
    box = map.window.within(on_grid(low, map.per_meter), on_grid(high, map.per_meter))
    if box.is_empty() { continue }
    for strip in @maps.strip_of(map.level, box.top)..=@maps.strip_of(map.level, box.bottom - 1) {
      if @windows[strip].overlaps(box) { visit(strip) }
    }
  }
}

// The rasterizer has a texel's center at whole numbers, and not its corner.
inline fn on_grid(local: Vector, per_meter: F64) -> Vector {
  center = raster.grid_offset + 0.5
  vec3(local.x * per_meter - center.x, local.y * per_meter - center.y, local.z)
}

// Draws one strip's nearest depths, and returns the surfaces that they leave lit.
simd fn Plan.lit_in_strip(
  self,
  strip: Int,
  mesh: Mesh,
  points: [Vector],
  casters: Bins<u32>,
) -> List<u32> {
  window = @windows[strip]
  per_meter = 1.0 / cascade.texel_width(@maps.size, @maps.level_of(strip))
  stride = window.width() + lanes
  var depths = List.filled(stride * window.height(), F32.infinity())

  // Spans start at the map's edge, though only the window is drawn. A depth then rounds the same
  // way in any window, so that what's in the picture can't change a balcony's counts.
  rows = Window { ..window, left: -@maps.size / 2 }
  casters.each_in(strip, triangle => {
    [a, b, c] = corners_of(mesh.triangles[triangle], points)
    corners = [on_grid(a, per_meter), on_grid(b, per_meter), on_grid(c, per_meter)]
    raster.each_span(corners, rows, span => {
      column = rows.left + span.column - window.left
      skipped = max(-column, 0)
      if skipped >= span.size { return }
      keep_nearest(edit depths[span.row * stride + column + skipped..], span, skipped)
    })
  })

  var lit = List<u32>()
  @lookups.each_in(strip, lookup => {
    nearest = depths[(lookup.y - window.top) * stride + (lookup.x - window.left)]
    if nearest >= lookup.lit_depth { lit.push(lookup.surface) }
  })

  lit
}

spec fn is_no_farther(depths: [F32], earlier: [F32]) -> Bool {
  depths.size == earlier.size
    and every i, depth in depths { identical(depth, earlier[i]) or depth < earlier[i] }
}

// Draws a span, apart from its first `skipped` cells. It works on whole vectors, so it needs room
// after the span, which it leaves as it was.
inline fn keep_nearest(edit depths: [F32], span: Span, skipped: Size) {
  require depths.size >= span.size - skipped + lanes

  // Drawing a caster never uncovers what an earlier one shaded.
  claim is_no_farther(depths, old depths)

  start = F32(span.z)
  step = F32(span.step)
  size = F32(span.size)
  var offsets: [F32; lanes] = [0.0, 1.0, 2.0, 3.0, 4.0, 5.0, 6.0, 7.0]
  for edit offset in offsets { offset += F32(skipped) }
  for at in 0..span.size - skipped by lanes {
    for k in 0..lanes {
      depth = start + offsets[k] * step
      stored = depths[at + k]
      depths[at + k] = if (offsets[k] < size) & (depth < stored) { depth } else { stored }
      offsets[k] += F32(lanes)
    }
  }
}
