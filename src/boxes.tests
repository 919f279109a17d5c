import random
import ./tracer { jitter }

// The corners are whole numbers, so that many of the boxes just touch.
test "a tree has each box that meets another, once" (seed: u32, count: u8) {
  var rng = random.new(seed)
  boxes = List.filled_by(Int(count) + 1, _ => {
    around([jitter(edit rng), jitter(edit rng)].map(point => (point * 4.0).map(F64.round)))
  })

  asked = boxes[count]
  expected = List.filled_by(count, i => i).filter(i => {
    (low, high) = (boxes[i].low.max(asked.low), boxes[i].high.min(asked.high))
    low.max(high) == high
  })

  tree = Tree.of(count, i => boxes[i])
  var found = List<Int>()
  tree.each_in(asked, i => found.push(i))
  expect found.sorted() == expected
  for i in 0..count {
    expect (tree.find(asked, item => item == i) == i) == expected.has(i)
  }
}
