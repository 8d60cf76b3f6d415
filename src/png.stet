// Writes a picture of up to four colors as a PNG file, at two bits a pixel and with no compression.
import crc

pub type Color = u8 where it < 4
pub type Palette = [[u8; 3]; 4]

// The most that one of DEFLATE's stored blocks can hold.
const max_block = 65_535

// Passes the file to `add`, a block at a time. `paint` sets the colors of one row, from the left.
pub fn write<E>(
  width: Size,
  height: Size,
  palette: Palette,
  paint: fn(Int, edit [Color]),
  add: fn([u8]) fails E,
) {
  require width > 0, height > 0

  var header = List<u8>()
  header.put_be32(u32(width))
  header.put_be32(u32(height))

  // Two bits, indexed, and the only compression and filtering, not interlaced.
  header.extend([2, 3, 0, 0, 0])

  add([0x89, 'P', 'N', 'G', '\r', '\n', 0x1a, '\n'])
  add(chunk("IHDR", header))
  add(chunk("PLTE", concat([palette[0], palette[1], palette[2], palette[3]])))

  // A scanline starts with a 0, for no filter.
  var colors = List<Color>.filled(width.round_up(4), 0)
  var scanline = List.filled(1 + width.ceil_div(4), u8(0))
  var pixels = PixelChunk { left: height * scanline.size }
  pixels.start(add)
  for y in 0..height {
    paint(y, edit colors[..width])
    pack(colors, edit scanline[1..])
    pixels.extend(scanline, add)
  }

  pixels.finish(add)
  add(chunk("IEND", []))
}

fn chunk(kind: Str, contents: [u8]) -> List<u8> {
  checksum = crc.crc32(crc.crc32(0, kind), contents)
  concat([u32(contents.size).be_bytes(), kind, contents, checksum.be_bytes()])
}

simd fn pack(colors: [Color], edit bytes: [u8]) {
  require colors.size == 4 * bytes.size

  for i in 0..bytes.size {
    bytes[i] =
      (colors[4 * i] << 6) | (colors[4 * i + 1] << 4) | (colors[4 * i + 2] << 2) | colors[4 * i + 3]
  }
}

// The IDAT chunk, which is a zlib stream of stored blocks, with `left` bytes of scanlines to come.
type PixelChunk { left: Size, left_in_block: Size = 0, checksum: u32 = 0, adler: u32 = 1 }

fn PixelChunk.start<E>(edit self, add: fn([u8]) fails E) {
  add(u32(2 + 5 * @left.ceil_div(max_block) + @left + 4).be_bytes())
  @send(['I', 'D', 'A', 'T', 0x78, 0x01], add)
}

fn PixelChunk.extend<E>(edit self, bytes: [u8], add: fn([u8]) fails E) {
  require bytes.size <= @left

  @adler = adler32(@adler, bytes)
  var at = 0
  while at < bytes.size {
    if @left_in_block == 0 {
      size = u16(min(@left, max_block))
      @send(concat([[u8(size == @left)], size.le_bytes(), (~size).le_bytes()]), add)
      @left_in_block = size
    }

    count = min(bytes.size - at, @left_in_block)
    @send(bytes[at..at + count], add)
    at += count
    @left -= count
    @left_in_block -= count
  }
}

fn PixelChunk.finish<E>(edit self, add: fn([u8]) fails E) {
  require @left == 0

  @send(@adler.be_bytes(), add)
  add(@checksum.be_bytes())
}

fn PixelChunk.send<E>(edit self, bytes: [u8], add: fn([u8]) fails E) {
  @checksum = crc.crc32(@checksum, bytes)
  add(bytes)
}

// The sums of this many bytes fit in a u32, so the remainders are only taken that often.
const adler_run = 4096

fn adler32(earlier: u32, bytes: [u8]) -> u32 {
  var low = earlier & 0xffff, high = earlier >> 16
  for run in bytes.chunks(adler_run) {
    for byte in run {
      low += byte
      high += low
    }

    (low, high) = (low % 65_521, high % 65_521)
  }

  (high << 16) | low
}
