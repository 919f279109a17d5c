// Writes a PNG file. The pictures are mostly flat color, so only runs are compressed.
import crc

// Red, green and blue.
pub type Rgb = [u8; 3]

const signature: [u8; 8] = [0x89, 'P', 'N', 'G', '\r', '\n', 0x1a, '\n']

pub fn encode(width: Size, height: Size, pixels: [Rgb]) -> List<u8> {
  require width > 0, height > 0, pixels.size == width * height

  var header = List<u8>()
  header.put_be32(u32(width))
  header.put_be32(u32(height))
  header.extend([8, 2, 0, 0, 0])  // 8 bits for each of red, green and blue, and not interlaced

  var file: List<u8> = copy signature[..]
  add_chunk(edit file, "IHDR", header)
  add_chunk(edit file, "IDAT", zlib(filter_rows(width, pixels)))
  add_chunk(edit file, "IEND", [])
  file
}

fn add_chunk(edit file: List<u8>, kind: [u8], contents: [u8]) {
  file.put_be32(u32(contents.size))
  file.extend(kind)
  file.extend(contents)
  file.put_be32(crc.crc32(crc.crc32(0, kind), contents))
}

// PNG's filter 1 subtracts the pixel on the left, which turns flat color into zeros.
fn filter_rows(width: Size, pixels: [Rgb]) -> List<u8> {
  stride = 1 + 3 * width
  var rows = List.filled(pixels.size / width * stride, u8(0))
  rows.parallel_chunks(stride, (start, edit row) => {
    row[0] = 1
    first = start / stride * width
    var left: Rgb = [0, 0, 0]
    for x, pixel in pixels[first..first + width] {
      for channel in 0..3 { row[1 + 3 * x + channel] = pixel[channel] -% left[channel] }
      left = pixel
    }
  })

  rows
}

const min_run = 3
const max_run = 258
const end_of_block = 256

// One block with DEFLATE's fixed codes (RFC 1951), in zlib's wrapper (RFC 1950).
fn zlib(bytes: [u8]) -> List<u8> {
  var out = BitWriter { bytes: [0x78, 0x01] }, at = 0
  out.put(0b011, 3)  // the last block, with fixed codes
  while at < bytes.size {
    var run = 0
    if at > 0 {
      ahead = bytes[at..min(at + max_run, bytes.size)]
      repeated = bytes[at - 1]
      run = ahead.find_where(byte => byte != repeated) else ahead.size
    }

    if run >= min_run {
      out.put_run(run)
      at += run
    } else {
      out.put_symbol(bytes[at])
      at += 1
    }
  }

  out.put_symbol(end_of_block)
  out.put(0, 7)  // This pushes out the last bits, and what's left over is dropped.
  out.bytes.put_be32(adler32(bytes))
  out.bytes
}

type BitWriter { bytes: List<u8>, pending: Int = 0, pending_bits: Int = 0 }

// Writes the lowest bit first.
fn BitWriter.put(edit self, value: Int, bits: Int) {
  @pending |= value << @pending_bits
  @pending_bits += bits
  while @pending_bits >= 8 {
    @bytes.push(u8(@pending & 0xff))
    @pending >>= 8
    @pending_bits -= 8
  }
}

fn BitWriter.put_symbol(edit self, symbol: Int) {
  (code, bits) = match symbol {
    0..=143 => (0x30 + symbol, 8)
    144..=255 => (0x190 + symbol - 144, 9)
    256..=279 => (symbol - 256, 7)
    else => (0xc0 + symbol - 280, 8)
  }

  @put(Int(u32(code).reverse_bits() >> (32 - bits)), bits)  // A code goes highest bit first.
}

// Repeats the latest byte. After the first eight lengths, each four symbols cover twice as many.
fn BitWriter.put_run(edit self, length: Int) {
  require min_run <= length <= max_run

  if length == max_run {
    @put_symbol(285)
  } else {
    excess = length - min_run
    extra_bits = max(u8(excess).bit_width() - 3, 0)
    @put_symbol(257 + 4 * extra_bits + (excess >> extra_bits))
    @put(excess & ((1 << extra_bits) - 1), extra_bits)
  }

  @put(0, 5)  // a distance of 1
}

fn adler32(bytes: [u8]) -> u32 {
  var sum = 1, sum_of_sums = 0
  for block in bytes.chunks(1 << 16) {
    for byte in block {
      sum += byte
      sum_of_sums += sum
    }

    sum %= 65521
    sum_of_sums %= 65521
  }

  u32((sum_of_sums << 16) | sum)
}
