// A plain reader for what `zlib` writes, from the tables in RFC 1951.
const run_starts = [
  3, 4, 5, 6, 7, 8, 9, 10, 11, 13, 15, 17, 19, 23, 27, 31, 35, 43, 51, 59, 67, 83, 99, 115, 131,
  163, 195, 227, 258,
]

const run_bits = [
  0, 0, 0, 0, 0, 0, 0, 0, 1, 1, 1, 1, 2, 2, 2, 2, 3, 3, 3, 3, 4, 4, 4, 4, 5, 5, 5, 5, 0,
]

type BitReader { bytes: List<u8>, at: Int }

fn BitReader.bit(edit self) -> Int {
  @at += 1
  Int(@bytes[(@at - 1) / 8] >> ((@at - 1) % 8)) & 1
}

fn BitReader.symbol(edit self) -> Int {
  var code = 0
  for _ in 0..7 { code = 2 * code + @bit() }
  if code <= 0b0010111 { return 256 + code }
  code = 2 * code + @bit()
  if code <= 0b10111111 { return code - 0b00110000 }
  if code <= 0b11000111 { return 280 + code - 0b11000000 }
  144 + 2 * code + @bit() - 0b110010000
}

test "runs of any length read back" (runs: List<(u8, u8)>, long: u8) {
  var bytes = List.filled(250 + Int(long), u8(7))
  for (byte, length) in runs { bytes.grow_by(length, byte) }
  var reader = BitReader { bytes: zlib(bytes), at: 19 }, found = List<u8>()
  loop {
    symbol = reader.symbol()
    if symbol == 256 { break }
    if symbol < 256 {
      found.push(u8(symbol))
      continue
    }

    var length = run_starts[symbol - 257]
    for i in 0..run_bits[symbol - 257] { length += reader.bit() << i }
    for _ in 0..5 { expect reader.bit() == 0 }
    found.grow_by(length, found[found.size - 1])
  }

  expect found == bytes
  expect reader.bytes.size == reader.at.ceil_div(8) + 4
}

expect adler32("Wikipedia") == 0x11e6_0398

expect filter_rows(2, [[9, 9, 9], [9, 8, 10], [1, 2, 3], [1, 2, 3]])
  == [1, 9, 9, 9, 0, 255, 1, 1, 1, 2, 3, 0, 0, 0]

test "a file has its size at the start, and the standard ending" {
  file = encode(2, 1, [[1, 2, 3], [4, 5, 6]])
  expect file[12..16] == "IHDR" and file.be32(16) == 2 and file.be32(20) == 1
  expect file.be32(file.size - 4) == 0xae42_6082
}
