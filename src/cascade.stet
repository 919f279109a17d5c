// Chooses the shadow map for a point. The maps are squares that face the sun, all centered on the
// viewer and all with the same number of texels. Level 0 is the finest, and each level after it is
// twice as wide, with texels that are twice as large.

// In meters. The coarsest map then reaches 2^29 m each way, which is beyond any coordinate.
pub const finest_width = 16.0
pub const level_count = 27

pub type Level = Int where 0 <= it < level_count

// The number of texels along a map's side.
pub type MapSize = Int
  where 64 <= it <= 16384 and it.is_power_of_two(), "must be a power of two from 64 to 16384"

// A place as the sun sees it, in texels of level 0 from the viewer.
pub data Cell { x: Int, y: Int }

// A texel of one map, counted from the map's center.
pub data Texel { level: Level, x: i16, y: i16 }

pub fn texel_width(size: MapSize, level: Level) -> F64 {
  finest_width / F64(size) * F64(1 << level)
}

spec fn covers(size: Int, level: Level, cell: Cell) -> Bool {
  reach = size / 2 * (1 << level)
  -reach <= cell.x < reach and -reach <= cell.y < reach
}

// The texel holds the cell, its map covers the cell, and no finer map does.
pub spec fn is_finest_for(size: Int, cell: Cell, texel: Texel) -> Bool {
  texel.x * (1 << texel.level) <= cell.x < (texel.x + 1) * (1 << texel.level)
    and texel.y * (1 << texel.level) <= cell.y < (texel.y + 1) * (1 << texel.level)
    and covers(size, texel.level, cell)
    and every finer in 0..texel.level { not covers(size, finer, cell) }
}

// Returns the texel that holds the cell, in the finest map that has one.
pub inline fn locate(size: MapSize, cell: Cell) -> Texel? {
  claim (result is not none) == covers(size, level_count - 1, cell)
  claim if result is some(texel) { is_finest_for(size, cell, texel) }

  // A lookup never reads past the edge of its map.
  claim if result is some(texel) {
    -size / 2 <= texel.x < size / 2 and -size / 2 <= texel.y < size / 2
  }

  half = size / 2
  for level in 0..level_count {
    x = cell.x >> level
    y = cell.y >> level
    if -half <= x < half and -half <= y < half { return Texel { level, x: i16(x), y: i16(y) } }
  }

  none
}
