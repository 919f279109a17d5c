// A plain reader for what png.stet writes, from the tables in RFC 1951.
import ./png { Rgb }

const run_starts = [
  3, 4, 5, 6, 7, 8, 9, 10, 11, 13, 15, 17, 19, 23, 27, 31, 35, 43, 51, 59, 67, 83, 99, 115, 131,
  163, 195, 227, 258,
]

const run_bits = [
  0, 0, 0, 0, 0, 0, 0, 0, 1, 1, 1, 1, 2, 2, 2, 2, 3, 3, 3, 3, 4, 4, 4, 4, 5, 5, 5, 5, 0,
]

type BitReader { bytes: List<u8>, at: Int }

fn BitReader.bit(edit self) -> Int {
  @at += 1
  Int(@bytes[(@at - 1) / 8] >> ((@at - 1) % 8)) & 1
}

fn BitReader.symbol(edit self) -> Int {
  var code = 0
  for _ in 0..7 { code = 2 * code + @bit() }
  if code <= 0b0010111 { return 256 + code }
  code = 2 * code + @bit()
  if code <= 0b10111111 { return code - 0b00110000 }
  if code <= 0b11000111 { return 280 + code - 0b11000000 }
  144 + 2 * code + @bit() - 0b110010000
}

pub fn inflate(stream: [u8]) -> List<u8> {
  var reader = BitReader { bytes: stream, at: 19 }, found = List<u8>()
  loop {
    symbol = reader.symbol()
    if symbol == 256 { break }
    if symbol < 256 {
      found.push(u8(symbol))
      continue
    }

    var length = run_starts[symbol - 257]
    for i in 0..run_bits[symbol - 257] { length += reader.bit() << i }
    for _ in 0..5 { expect reader.bit() == 0 }
    found.grow_by(length, found[found.size - 1])
  }

  expect reader.bytes.size == reader.at.ceil_div(8) + 4
  found
}

// The pixels of a PNG file, along each row from the top left.
pub fn read_pixels(file: [u8]) -> List<Rgb> {
  width = file.be32(16) else panic("it has a header")
  var pixels = List<Rgb>()
  for row in inflate(file[41..file.size - 16]).chunks(1 + 3 * width) {
    var color: Rgb = [0, 0, 0]
    for steps in row[1..].chunks(3) {
      for channel in 0..3 { color[channel] = color[channel] +% steps[channel] }
      pixels.push(color)
    }
  }

  pixels
}
