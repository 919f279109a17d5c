// Finds the triangles that aren't exactly the same in two scenes. Every run waits for this.
import parallel
import ./bins
import ./mesh { Mesh }
import ./spots { Spot, key_of, spots_of }

const bin_bits = 8

// The positions of the triangles that each scene lists more often than the other, in order.
pub data Difference { before: List<Int>, after: List<Int> }

pub fn Difference.between(before: Mesh, after: Mesh) -> Difference {
  claim if identical(before, after) { result.before.is_empty() and result.after.is_empty() }

  // Two files mostly begin and end alike, and that part needs no search.
  (before_size, after_size) = (before.triangles.size, after.triangles.size)
  shorter = min(before_size, after_size)
  start = count_while(shorter, i => spots_of(before.shape(i)) == spots_of(after.shape(i)))
  if start == before_size == after_size { return Difference { before: [], after: [] } }
  tail = count_while(shorter - start, i => {
    spots_of(before.shape(before_size - 1 - i)) == spots_of(after.shape(after_size - 1 - i))
  })

  (of_before, of_after) = (binned(before, start, tail), binned(after, start, tail))
  found = parallel.filled_by(1 << bin_bits, bin => {
    var surplus = Map<[Spot; 3], Int>(), part = Difference { before: [], after: [] }
    of_before.each_in(bin, i => {
      surplus.get_or_insert(key_of(before.triangles[i], before), 0) += 1
    })

    of_after.each_in(bin, i => {
      surplus.get_or_insert(key_of(after.triangles[i], after), 0) -= 1
    })

    of_before.each_in(bin, i => {
      if surplus[key_of(before.triangles[i], before)] > 0 { part.before.push(i) }
    })

    of_after.each_in(bin, i => {
      if surplus[key_of(after.triangles[i], after)] < 0 { part.after.push(i) }
    })

    part
  })

  Difference {
    before: found.flat_map(part => part.before).sorted(),
    after: found.flat_map(part => part.after).sorted(),
  }
}

// How many of the numbers in 0..limit pass, before one fails.
fn count_while(limit: Size, passes: fn(Int) -> Bool) -> Size {
  for i in 0..limit {
    if not passes(i) { return i }
  }

  limit
}

// Leaves out the first `start` triangles and the last `tail`. Equal ones get the same bin.
fn binned(scene: Mesh, start: Size, tail: Size) -> bins.Bins<Int> {
  bins.fill<Int>(1 << bin_bits, scene.triangles.size - start - tail, (i, edit lists) => {
    (x, y, z) = key_of(scene.triangles[start + i], scene)[0]
    var hash: u64 = 0
    for bits in [x, y, z] { hash = (hash ^ bits ^ (bits >> 32)) *% 0x9e3779b97f4a7c15 }
    lists[hash >> (64 - bin_bits)].push(start + i)
  })
}
