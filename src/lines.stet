// Splits an input file into lines, in the same way for meshes and for balconies.

const byte_order_mark: [u8; 3] = [0xef, 0xbb, 0xbf]

// Visits each line with its number, from 1. A line ends with LF, CR LF or CR, and comes without
// its # comment or the blanks at its end.
pub inline fn each_in<E>(file: [u8], visit: fn(Int, [u8]) fails E) {
  var number = 0
  for part in (file.strip_prefix(byte_order_mark) else file).trim_end().split('\n') {
    // A file that was converted twice has CR CR LF, which is still one ending.
    var end = part.size
    while end > 0 and part[end - 1] == '\r' { end -= 1 }
    for line in part[..end].split('\r') {
      number += 1
      visit(number, line[..line.find_or_end('#')].trim_end())
    }
  }
}

test "a line comes without its ending, its comment or the file's mark" {
  var found = List<Text>()
  each_in(
    "\u{feff}a\r\r\nb # c\r\rd\n\n",
    (number, line) => found.push("{number}:{line.utf8_lossy()}"),
  )
  expect found == ["1:a", "2:b", "3:", "4:d"]
}
