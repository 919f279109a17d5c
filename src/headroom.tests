import ./obj

test "a wall that runs through a floor's middle isn't above it" {
  floors = balcony.parse("a -1,-1,3 1,-1,3 1,1,3")
  wall = obj.parse("v -0.1 -0.3 3.1\nv 0.7 2.1 3.1\nv 0.2 0.6 3.2\nf 1 2 3")
  expect faces_above(floors, wall, wall) == [none]
}
