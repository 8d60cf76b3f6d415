// Writes a picture of up to four colors as a PNG file, at two bits a pixel and with no compression.
import crc

pub type Color = u8 where it < 4
pub type Palette = [[u8; 3]; 4]

// The most that one of DEFLATE's stored blocks can hold.
const max_block = 65_535

// `row` gives the colors of one row, from the left.
pub fn encode(
  width: Size,
  height: Size,
  palette: Palette,
  row: fn(Int) -> List<Color>,
) -> List<u8> {
  require width > 0, height > 0

  var scanlines = List<u8>()
  for y in 0..height {
    colors = row(y)
    if colors.size != width { panic("a row has the wrong width") }
    scanlines.push(0)  // No filter.
    for four in colors.chunks(4) {
      var byte: u8 = 0
      for i, color in four { byte |= color << (6 - 2 * i) }
      scanlines.push(byte)
    }
  }

  var header = List<u8>()
  header.put_be32(u32(width))
  header.put_be32(u32(height))

  // Two bits, indexed, and the only compression and filtering, not interlaced.
  header.extend([2, 3, 0, 0, 0])

  var file: List<u8> = [0x89, 'P', 'N', 'G', '\r', '\n', 0x1a, '\n']
  add_chunk(edit file, "IHDR", header)
  add_chunk(edit file, "PLTE", concat([palette[0], palette[1], palette[2], palette[3]]))
  add_chunk(edit file, "IDAT", zlib_stored(scanlines))
  add_chunk(edit file, "IEND", [])
  file
}

fn add_chunk(edit file: List<u8>, kind: Str, contents: [u8]) {
  file.put_be32(u32(contents.size))
  file.extend(kind)
  file.extend(contents)
  file.put_be32(crc.crc32(crc.crc32(0, kind), contents))
}

fn zlib_stored(bytes: [u8]) -> List<u8> {
  require bytes.size > 0

  var out: List<u8> = [0x78, 0x01]
  for start in 0..bytes.size by max_block {
    end = min(start + max_block, bytes.size)
    out.push(u8(end == bytes.size))
    out.put_le16(u16(end - start))
    out.put_le16(~u16(end - start))
    out.extend(bytes[start..end])
  }

  out.put_be32(adler32(bytes))
  out
}

fn adler32(bytes: [u8]) -> u32 {
  var low: u32 = 1, high: u32 = 0
  for byte in bytes {
    low = (low + byte) % 65_521
    high = (high + low) % 65_521
  }

  (high << 16) | low
}
