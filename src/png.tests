import ./png_reader { inflate, read_pixels }

test "runs of any length read back" (runs: List<(u8, u8)>, long: u8) {
  var bytes = List.filled(250 + Int(long), u8(7))
  for (byte, length) in runs { bytes.grow_by(length, byte) }
  expect inflate(zlib(bytes)) == bytes
}

test "a picture reads back" (pixels: [Rgb; 6]) {
  expect read_pixels(encode(3, 2, pixels)) == pixels[..]
}

expect adler32("Wikipedia") == 0x11e6_0398

expect filter_rows(2, [[9, 9, 9], [9, 8, 10], [1, 2, 3], [1, 2, 3]])
  == [1, 9, 9, 9, 0, 255, 1, 1, 1, 2, 3, 0, 0, 0]

test "a file has its size at the start, and the standard ending" {
  file = encode(2, 1, [[1, 2, 3], [4, 5, 6]])
  expect file[12..16] == "IHDR" and file.be32(16) == 2 and file.be32(20) == 1
  expect file.be32(file.size - 4) == 0xae42_6082
}
