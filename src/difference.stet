// Finds the triangles that aren't exactly the same in two scenes. Every run waits for this.
import parallel
import ./mesh { Mesh }
import ./spots { Spot, key_of, spots_of }

const bin_bits = 8

// What the other scene has of a triangle. A file may list one twice, as it does the two sides of a
// wall, or a wall between two houses, so the listings are counted.
//
// Rounding and warping look at a surplus, since the other file may have that second side rounded or
// cut anew. But it doesn't make a face new, since the other scene has one in just that place.
pub type Match =
  | matched    // The other scene lists it at least as often.
  | surplus    // The other scene lists it, but less often.
  | unmatched  // The other scene doesn't list it.

// Each list has an item for each of that scene's triangles.
pub data Difference { before: List<Match>, after: List<Match> }

// The positions of the triangles that aren't matched, in order.
pub fn differing(matches: [Match]) -> List<Int> {
  claim if is_all_matched(matches) { result.is_empty() }

  var positions = List<Int>()
  for i, found in matches {
    if found is not :matched { positions.push(i) }
  }

  positions
}

// Two files mostly begin and end alike, so this takes those triangles for matched, with no search.
// It compares the rest as if they were all that the files had.
pub fn Difference.between(before: Mesh, after: Mesh) -> Difference {
  claim if identical(before, after) {
    is_all_matched(result.before) and is_all_matched(result.after)
  }

  (before_size, after_size) = (before.triangles.size, after.triangles.size)
  shorter = min(before_size, after_size)
  start = count_while(shorter, i => spots_of(before.shape(i)) == spots_of(after.shape(i)))
  if start == before_size == after_size { return Difference.all_matched(before, after) }
  tail = count_while(shorter - start, i => {
    spots_of(before.shape(before_size - 1 - i)) == spots_of(after.shape(after_size - 1 - i))
  })

  compare(before, after, start, tail)
}

// This searches the files' ends too, so an unmatched triangle is nowhere in the other scene. It's
// slower, and only marking needs it.
pub fn Difference.throughout(before: Mesh, after: Mesh) -> Difference {
  claim result.after.size == after.triangles.size
  claim if adds_nothing(before, after) { not result.after.has(:unmatched) }

  compare(before, after, 0, 0)
}

pub spec fn is_all_matched(matches: [Match]) -> Bool {
  every found in matches { found is :matched }
}

// Each of AFTER's triangles is also in BEFORE.
pub spec fn adds_nothing(before: Mesh, after: Mesh) -> Bool {
  every triangle in after.triangles {
    any earlier in before.triangles { key_of(earlier, before) == key_of(triangle, after) }
  }
}

fn Difference.all_matched(before: Mesh, after: Mesh) -> Difference {
  Difference {
    before: List.filled(before.triangles.size, Match.matched),
    after: List.filled(after.triangles.size, Match.matched),
  }
}

// How many of the numbers in 0..limit pass, before one fails.
fn count_while(limit: Size, passes: fn(Int) -> Bool) -> Size {
  for i in 0..limit {
    if not passes(i) { return i }
  }

  limit
}

// Leaves out the first `start` triangles and the last `tail`. Each bin is a job for one core.
fn compare(before: Mesh, after: Mesh, start: Size, tail: Size) -> Difference {
  claim result.after.size == after.triangles.size
  spec has_all = start == 0 and tail == 0 and adds_nothing(before, after)
  claim if has_all { not result.after.has(:unmatched) }

  (of_before, of_after) = (binned(before, start, tail), binned(after, start, tail))
  parts = parallel.filled_by(1 << bin_bits, bin => {
    compare_bin(before, of_before[bin], after, of_after[bin])
  })

  var whole = Difference.all_matched(before, after)
  for bin, part in parts {
    for k, i in of_before[bin] { whole.before[i] = part.before[k] }
    for k, i in of_after[bin] { whole.after[i] = part.after[k] }
  }

  whole
}

// The positions of the triangles in each bin. Equal ones get the same bin.
fn binned(scene: Mesh, start: Size, tail: Size) -> List<List<Int>> {
  claim result.size == 1 << bin_bits
  claim every i in start..scene.triangles.size - tail {
    result[bin_of(key_of(scene.triangles[i], scene))].has(i)
  }

  claim every bin, positions in result {
    every i in positions {
      0 <= i < scene.triangles.size and bin_of(key_of(scene.triangles[i], scene)) == bin
    }
  }

  chosen = parallel.filled_by(scene.triangles.size - start - tail, k => {
    bin_of(key_of(scene.triangles[start + k], scene))
  })

  var bins = List.filled_by(1 << bin_bits, _ => List<Int>())
  for k, bin in chosen {
    invariant every done in 0..k { bins[chosen[done]].has(start + done) }

    bins[bin].push(start + k)
  }

  bins
}

fn bin_of(key: [Spot; 3]) -> u8 {
  (x, y, z) = key[0]
  var hash: u64 = 0
  for bits in [x, y, z] { hash = (hash ^ bits ^ (bits >> 32)) *% 0x9e3779b97f4a7c15 }
  u8(hash >> (64 - bin_bits))
}

// How many times each scene lists one triangle.
type Listings { before: Size = 0, after: Size = 0 }

// The result has an item for each of the positions that are given.
fn compare_bin(before: Mesh, of_before: [Int], after: Mesh, of_after: [Int]) -> Difference {
  claim result.after.size == of_after.size
  claim every k, j in of_after {
    if any i in of_before {
      key_of(before.triangles[i], before) == key_of(after.triangles[j], after)
    } {
      result.after[k] is not :unmatched
    }
  }

  earlier = of_before.map(i => key_of(before.triangles[i], before))
  later = of_after.map(i => key_of(after.triangles[i], after))
  var listings = Map<[Spot; 3], Listings>()
  for k, key in earlier {
    invariant every done in earlier[..k] { listings.has(done) and listings[done].before > 0 }

    listings.get_or_insert(key, Listings {}).before += 1
  }

  for key in later {
    invariant every done in earlier { listings.has(done) and listings[done].before > 0 }

    listings.get_or_insert(key, Listings {}).after += 1
  }

  Difference {
    before: earlier.map(key => listings[key]).map(count => match_of(count.before, count.after)),
    after: later.map(key => listings[key]).map(count => match_of(count.after, count.before)),
  }
}

fn match_of(own_count: Size, other_count: Size) -> Match {
  if other_count == 0 { return :unmatched }
  if other_count < own_count { :surplus } else { :matched }
}
