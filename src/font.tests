test "a line's letters stand side by side, and a space is left blank" {
  var rows = List.filled(height, List.filled(4 * pitch - 1, u8('.')))
  each_dot("Z- 1", (x, y) => { rows[y][x] = '#' })
  expected = """
    #####...............#..
    ....#..............##..
    ...#................#..
    ..#....###..........#..
    .#..................#..
    #...................#..
    #####..............###.
    """
  expect rows.join("\n") == expected.bytes
}

test "no two letters look the same" {
  letters = "ABCDEFGHIJKLMNOPQRSTUVWXYZ0123456789-"
  expect Set.of(letters.bytes.map(letter => glyph(letter))).size == letters.size
}
