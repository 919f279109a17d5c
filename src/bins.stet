// Sorts items into numbered bins on all cores, so that each bin can then be a job of its own.
import parallel

// This is fixed, so that the work is the same on every machine.
const part_count = 16

// Each part has a list for every bin, and is filled by one core.
pub type Bins<T> { parts: List<List<List<T>>> }

// Calls `place` with each number in 0..count, and it pushes items to any of the bins.
pub inline fn fill<T: Plain>(
  bin_count: Size,
  count: Size,
  place: pure fn(Int, edit [List<T>]),
) -> Bins<T> {
  parts = parallel.filled_by(part_count, part => {
    var bins = List.filled_by(bin_count, _ => List<T>())
    for i in count * part / part_count..count * (part + 1) / part_count { place(i, edit bins) }
    bins
  })

  Bins { parts }
}

// Visits a bin's items in the order of the numbers that placed them.
pub inline fn Bins.each_in<T: Plain>(self, bin: Int, visit: fn(T)) {
  for part in @parts {
    for item in part[bin] { visit(item) }
  }
}

test "each bin has its items once, in order" (count: u8) {
  bins = fill<Int>(3, count, (i, edit lists) => lists[i % 3].push(i))
  for bin in 0..3 {
    var found = List<Int>()
    bins.each_in(bin, item => found.push(item))
    expect found == List.filled_by(count, i => i).filter(i => i % 3 == bin)
  }
}
