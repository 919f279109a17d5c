import ./obj

// A yard at z = 0, then a way up that's 30 m long, and a deck at its top.
test "a deck is street only if the way up to it is gentle" {
  (z, is_street) = each((0.0, true), (2.0, true), (2.1, false), (9.0, false))
  scene = obj.parse(
    "v 0 -9 0\nv 0 0 0\nv 9 0 0\nv 0 30 {z}\nv 9 30 {z}\nv 0 40 {z}\nf 4 5 6\nf 2 3 5 4\nf 1 2 3"
  )

  expect find(scene, 0.0) == [is_street, is_street, is_street, true]
}

// The corner in the middle of its top gives the wall a triangle whose edges are all gentle.
test "a long, low wall doesn't make a street of its roof" {
  scene = obj.parse("v 0 0 0\nv 90 0 0\nv 45 0 2\nv 0 0 2\nv 0 9 2\nf 1 2 3\nf 1 3 4\nf 3 4 5")
  expect find(scene, 0.0) == [false, false, false]
}

test "a sliver is street if rounding tilts it, and not if it runs up a wall" {
  scene = obj.parse("v 0 0 0\nv 9 0 0\nv 4 0.01 0.01\nv 0 0 1\nv 0 0 2\nf 1 2 3\nf 1 4 5")
  expect find(scene, 0.0) == [true, false]
}
