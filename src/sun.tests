expect Sun.read("135,22.5") == Sun { azimuth: 135.0, altitude: 22.5 }
expect "{Sun { azimuth: 135.0, altitude: 22.5 }}" == "135,22.5"

test "a sun has to be in the sky" {
  expect Sun.read(each("90", "90,0", "90,-5", "90,91", "-1,30", "361,30", "a,30", "9,9,9")) is none
}

test "the azimuth turns from north to east" {
  (sun, expected) = each(
    (Sun { azimuth: 0.0, altitude: 30.0 }, vec3(0.0, 0.866, 0.5)),
    (Sun { azimuth: 90.0, altitude: 60.0 }, vec3(0.5, 0.0, 0.866)),
    (Sun { azimuth: 225.0, altitude: 45.0 }, vec3(-0.5, -0.5, 0.707)),
  )

  expect (sun.direction() - expected).length() < 1e-3
}
