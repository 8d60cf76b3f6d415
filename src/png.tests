import codec
import splitmix

const palette: Palette = [[0, 1, 2], [3, 4, 5], [6, 7, 8], [9, 10, 11]]

fn encode(width: Size, height: Size, row: fn(Int) -> List<Color>) -> List<u8> {
  var file = List<u8>()
  write(
    width,
    height,
    palette,
    (y, edit colors) => colors.copy_from(row(y)),
    bytes => file.extend(bytes),
  )
  file
}

// The expected bytes were put together with Python's zlib.
test "a small picture" {
  file = encode(5, 2, y => List.filled_by(5, x => Color((x + y) % 4)))
  expect codec.hex(file)
    == "89504e470d0a1a0a0000000d4948445200000005000000020203000000ed04fece"
      + "0000000c504c5445000102030405060708090a0bdc4c389c000000114944415478"
      + "01010600f9ff001b00006c4001a500c824bee0760000000049454e44ae426082"
}

test "only the last block is marked as the last" {
  expect zlib_stored(List.filled(65_535, u8(7)))[2..7] == [1, 255, 255, 0, 0]
  two = zlib_stored(List.filled(65_536, u8(7)))
  expect two[2..7] == [0, 255, 255, 0, 0] and two[65_542..65_548] == [1, 1, 0, 254, 255, 7]
}

fn expect_plain_file(width: Size, height: Size) {
  expect encode(width, height, y => noise(width, y))
    == plain_encode(width, height, y => noise(width, y))
}

fn noise(width: Size, y: Int) -> List<Color> {
  List.filled_by(width, x => Color(splitmix.mix(u64(y * width + x)) & 3))
}

test "a file is the same as the plain version's" (width: u8, height: u8) {
  expect_plain_file(1 + Int(width), 1 + Int(height))
}

// These fill one block exactly, pass it by a byte, and have rows that are longer than a block.
test "so is a file of several blocks" {
  (width, height) = each((1016, 257), (1020, 256), (300_000, 2))
  expect_plain_file(width, height)
}

// The plain version, which builds the whole file in memory.
fn plain_encode(width: Size, height: Size, row: fn(Int) -> List<Color>) -> List<u8> {
  require width > 0, height > 0

  var scanlines = List<u8>()
  for y in 0..height {
    colors = row(y)
    if colors.size != width { panic("a row has the wrong width") }
    scanlines.push(0)  // No filter.
    for four in colors.chunks(4) {
      var byte: u8 = 0
      for i, color in four { byte |= color << (6 - 2 * i) }
      scanlines.push(byte)
    }
  }

  var header = List<u8>()
  header.put_be32(u32(width))
  header.put_be32(u32(height))

  // Two bits, indexed, and the only compression and filtering, not interlaced.
  header.extend([2, 3, 0, 0, 0])

  var file: List<u8> = [0x89, 'P', 'N', 'G', '\r', '\n', 0x1a, '\n']
  add_chunk(edit file, "IHDR", header)
  add_chunk(edit file, "PLTE", concat([palette[0], palette[1], palette[2], palette[3]]))
  add_chunk(edit file, "IDAT", zlib_stored(scanlines))
  add_chunk(edit file, "IEND", [])
  file
}

fn add_chunk(edit file: List<u8>, kind: Str, contents: [u8]) {
  file.put_be32(u32(contents.size))
  file.extend(kind)
  file.extend(contents)
  file.put_be32(crc.crc32(crc.crc32(0, kind), contents))
}

fn zlib_stored(bytes: [u8]) -> List<u8> {
  require bytes.size > 0

  var out: List<u8> = [0x78, 0x01]
  for start in 0..bytes.size by max_block {
    end = min(start + max_block, bytes.size)
    out.push(u8(end == bytes.size))
    out.put_le16(u16(end - start))
    out.put_le16(~u16(end - start))
    out.extend(bytes[start..end])
  }

  out.put_be32(plain_adler32(bytes))
  out
}

fn plain_adler32(bytes: [u8]) -> u32 {
  var low: u32 = 1, high: u32 = 0
  for byte in bytes {
    low = (low + byte) % 65_521
    high = (high + low) % 65_521
  }

  (high << 16) | low
}
