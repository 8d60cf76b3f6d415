// Draws the slice of the crystal at z = 0, with x to the right and y downward.
import ./lattice { Lattice }
import ./physics { Kelvin, Sample }
import ./png { Color }
import ./report

const terminal_width = 80
const max_snapshots = 4
const gutter = 3

// Two of these fit across a terminal. A larger slice shows its corner.
const max_snapshot_edge = 36

// A slice drawn in text. A character is one site wide and two high, so that sites look square.
pub data Snapshot { temperature: Kelvin, width: Int, lines: List<Text> }

pub fn Snapshot.new(lattice: Lattice, sample: Sample, temperature: Kelvin) -> Snapshot {
  width = min(lattice.edge, max_snapshot_edge)
  var lines = List<Text>()
  for y in 0..width by 2 {
    var line = ""
    for x in 0..width {
      upper = lattice.holds_b(sample, x, y, 0)
      lower = y + 1 < width and lattice.holds_b(sample, x, y + 1, 0)
      line.add(blocks(upper, lower))
    }

    lines.push(line)
  }

  Snapshot { temperature, width, lines }
}

table blocks(upper: Bool, lower: Bool) -> Str {
  true  | true  => "█"
  true  | false => "▀"
  false | true  => "▄"
  false | false => " "
}

// Returns the first stage, the last, and some that are evenly spaced between them, counting from 0.
pub fn stages_to_draw(stage_count: Int) -> List<Int> {
  count = min(stage_count, max_snapshots)
  List.filled_by(count, i => i * (stage_count - 1) / max(count - 1, 1))
}

pub fn gallery(snapshots: [Snapshot], sample: Sample, edge: Int) -> Text {
  require snapshots.size > 0

  width = snapshots[0].width
  corner = if width < edge { " (a corner, {width} sites wide)" } else { "" }
  var out = "Sample {sample} at z = 0{corner}, with B filled in:"

  frames = snapshots.map(snapshot => snapshot.framed())
  column = max(width + 2, "1000000.000 K".size)
  for row in frames.chunks(if 4 * column + 3 * gutter <= terminal_width { 4 } else { 2 }) {
    out.add("\n")
    for i in 0..row[0].size {
      out.add("\n{row.map(frame => frame[i].pad_end(column)).join(" ".repeat(gutter)).trim_end()}")
    }
  }

  out
}

fn Snapshot.framed(self) -> List<Text> {
  rule = "─".repeat(@width)
  var lines: List<Text> = ["{report.short(@temperature)} K", "┌{rule}┐"]
  for line in @lines { lines.push("│{line}│") }
  lines.push("└{rule}┘")
  lines
}

// The colors of A, of B and of the gaps. The fourth isn't used.
const palette: png.Palette = [[0xf4, 0xc9, 0x5d], [0x1d, 0x35, 0x57], [0xff, 0xff, 0xff], [0, 0, 0]]
const gap_color: Color = 2
const gap_pixels = 6
const tiles_across = 8

// A small slice is magnified to about this many pixels across.
const tile_pixels = 128

// Passes `add` a PNG file with every sample's whole slice, in eight rows of eight.
pub fn write_sheet<E>(lattice: Lattice, add: fn([u8]) fails E) {
  scale = max(tile_pixels / lattice.edge, 1)
  width = lattice.edge * scale
  pitch = width + gap_pixels
  side = tiles_across * pitch + gap_pixels

  // The slice's sites are far apart in memory, so they're only gathered once.
  var slice = List<u64>()
  slice.reserve(lattice.edge * width)
  for y in 0..lattice.edge {
    for x in 0..lattice.edge {
      site = lattice.site(x, y, 0)
      for _ in 0..scale { slice.push(site) }
    }
  }

  png.write(side, side, palette, (top, edit colors) => {
    colors.fill(gap_color)
    if top % pitch < gap_pixels { return }

    words = slice.chunk((top % pitch - gap_pixels) / scale, width)
    for column in 0..tiles_across {
      left = gap_pixels + column * pitch
      paint_sample(words, top / pitch * tiles_across + column, edit colors[left..left + width])
    }
  }, add)
}

simd fn paint_sample(words: [u64], sample: Sample, edit colors: [Color]) {
  require colors.size == words.size

  for x in 0..words.size { colors[x] = Color((words[x] >> sample) & 1) }
}
