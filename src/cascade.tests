import ./geometry

expect locate(64, Cell { x: 0, y: 0 }) == Texel { level: 0, x: 0, y: 0 }
expect locate(64, Cell { x: 31, y: -32 }) == Texel { level: 0, x: 31, y: -32 }
expect locate(64, Cell { x: 32, y: -1 }) == Texel { level: 1, x: 16, y: -1 }
expect locate(64, Cell { x: 5, y: -33 }) == Texel { level: 1, x: 2, y: -17 }
expect locate(64, Cell { x: 1000, y: 0 }) == Texel { level: 5, x: 31, y: 0 }
expect locate(64, Cell { x: Int.min_value(), y: 0 }) is none
expect texel_width(64, 0) == 0.25
expect texel_width(4096, 4) == 0.0625

test "the maps reach from one corner of the world to the other" {
  size = each(64, 16384)
  diagonal = 2.0 * geometry.max_coordinate * 3.0.sqrt()
  far = (diagonal / texel_width(size, 0)).to_int() else panic("it's finite")
  expect locate(size, Cell { x: far, y: -far }) is not none
}
