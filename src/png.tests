import codec

// The expected bytes were put together with Python's zlib.
test "a small picture" {
  palette: Palette = [[0, 1, 2], [3, 4, 5], [6, 7, 8], [9, 10, 11]]
  file = encode(5, 2, palette, y => List.filled_by(5, x => Color((x + y) % 4)))
  expect codec.hex(file)
    == "89504e470d0a1a0a0000000d4948445200000005000000020203000000ed04fece"
      + "0000000c504c5445000102030405060708090a0bdc4c389c000000114944415478"
      + "01010600f9ff001b00006c4001a500c824bee0760000000049454e44ae426082"
}

test "only the last block is marked as the last" {
  expect zlib_stored(List.filled(65_535, u8(7)))[2..7] == [1, 255, 255, 0, 0]
  two = zlib_stored(List.filled(65_536, u8(7)))
  expect two[2..7] == [0, 255, 255, 0, 0] and two[65_542..65_548] == [1, 1, 0, 254, 255, 7]
}
