expect parse_point("1,-2.5,3e2") == vec3(1.0, -2.5, 300.0)

test "a point is three numbers in range" {
  expect parse_point(
    each("", "1,2", "1,2,3,4", "1,,3", "1,2,nan", "inf,2,3", "1,2e8,3", "-2e8,2,3")
  ) is none
}

test "someone who faces north has east on the right" {
  frame = Frame.looking(vec3(1.0, 1.0, 1.0), vec3(0.0, 1.0, 0.0))
  expect frame.local_point(vec3(3.0, 11.0, 6.0)) == vec3(2.0, -5.0, 10.0)
  expect frame.world_direction(vec3(2.0, -5.0, 10.0)) == vec3(2.0, 10.0, 5.0)
}

test "someone who looks straight down has north at the top" {
  expect Frame.looking(Vec3.zero(), -up).down == vec3(0.0, -1.0, 0.0)
}
