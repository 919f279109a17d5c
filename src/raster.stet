// Finds the cells of a grid that a triangle covers. The sun and the camera both draw with this.
//
// A corner's x and y are in cells, with each cell's center at whole numbers. Its z is a depth, or
// anything else that changes linearly across the grid. A center that's exactly on an edge belongs
// to the triangle on its right or below it, so triangles that meet leave no gap and don't overlap.
import vectors { Vec2, vec2 }
import ./geometry { Vector }
import ./shape { Shape }

// The sun and the camera put their grids' centers this many cells off the round numbers. Triangles
// that meet without sharing a whole edge round it differently, and a center that's on such a seam
// can miss both. A plan's round numbers would put whole rows of centers there. x and y are in the
// golden ratio, so that no seam with a round slope runs along the offset.
pub const grid_offset: Vec2<F64> = vec2(0.005, 0.00309017)

// No grid is anywhere near this large. The range spares the inner loops their overflow checks.
pub type Position = Int where -(1 << 30) <= it <= 1 << 30

// The cells in columns left..right of rows top..bottom.
pub data Window { left: Position, right: Position, top: Position, bottom: Position }
  where left <= right and top <= bottom

pub fn Window.empty() -> Window { Window { left: 0, right: 0, top: 0, bottom: 0 } }

pub fn Window.cell(x: i16, y: i16) -> Window {
  Window { left: x, right: Int(x) + 1, top: y, bottom: Int(y) + 1 }
}

pub fn Window.width(self) -> Size { @right - @left }
pub fn Window.height(self) -> Size { @bottom - @top }
pub fn Window.is_empty(self) -> Bool { @left == @right or @top == @bottom }

spec fn Window.has(self, x: Int, y: Int) -> Bool { @left <= x < @right and @top <= y < @bottom }

pub fn Window.overlaps(self, other: Window) -> Bool {
  claim every x: Int, y: Int {
    if @has(x, y) and other.has(x, y) { result }
  }

  max(@left, other.left) < min(@right, other.right)
    and max(@top, other.top) < min(@bottom, other.bottom)
}

// The smallest window that has the cells of both.
pub inline fn Window.union(self, other: Window) -> Window {
  claim every x: Int, y: Int {
    if @has(x, y) or other.has(x, y) { result.has(x, y) }
  }

  if @is_empty() { return other }
  if other.is_empty() { return self }
  Window {
    left: min(@left, other.left),
    right: max(@right, other.right),
    top: min(@top, other.top),
    bottom: max(@bottom, other.bottom),
  }
}

// The part of the window that has its centers in the box from `low` to `high`.
pub inline fn Window.within(self, low: Vector, high: Vector) -> Window {
  left = next_center(low.x, @left, @right)
  top = next_center(low.y, @top, @bottom)
  right = next_center(high.x, left, @right)
  Window { left, right, top, bottom: next_center(high.y, top, @bottom) }
}

// A run of covered cells in one row, placed from the window's top left corner. `z` is for the first
// cell, and each of the others adds `step`.
pub data Span { row: Size, column: Size, size: Size, z: F64, step: F64 }

pub inline fn each_span(corners: Shape, window: Window, visit: fn(Span)) {
  var high = corners[0], middle = corners[1], low = corners[2]
  if middle.y < high.y { swap(edit high, edit middle) }
  if low.y < middle.y { swap(edit middle, edit low) }
  if middle.y < high.y { swap(edit high, edit middle) }
  first_row = next_center(high.y, window.top, window.bottom)
  middle_row = next_center(middle.y, first_row, window.bottom)
  end_row = next_center(low.y, middle_row, window.bottom)

  long = Edge.between(high, low)
  var short = Edge.between(high, middle)
  for row in first_row..end_row {
    if row == middle_row { short = Edge.between(middle, low) }
    var start = long.at(row), end = short.at(row)
    if end.x < start.x { swap(edit start, edit end) }
    left = next_center(start.x, window.left, window.right)
    right = next_center(end.x, left, window.right)
    if left == right { continue }

    // Taking the slope from the row's two ends keeps z between them. One slope for the whole
    // triangle would be mostly rounding error, for a wall that's edge-on to the sun.
    step = (end.z - start.z) / (end.x - start.x)
    z = start.z + (F64(left) - start.x) * step
    visit(Span { row: row - window.top, column: left - window.left, size: right - left, z, step })
  }
}

// An edge always runs downward, so the two triangles that share it round it in the same way.
type Edge { start: Vector, per_row: Vector }

// The least height keeps the slope finite. An edge that flat crosses one row at most, by its start.
inline fn Edge.between(start: Vector, end: Vector) -> Edge {
  Edge { start, per_row: (end - start) * (1.0 / max(end.y - start.y, 1e-200)) }
}

inline fn Edge.at(self, row: Int) -> Vector { @start + @per_row * (F64(row) - @start.y) }

// The first center that's at or after `at`, cut to the range of the window.
inline fn next_center(at: F64, low: Position, high: Position) -> Position {
  require low <= high
  claim low <= result <= high

  at.ceil().to_int_clamped(low, high)
}
