// Draws the slice of the crystal at z = 0, with x to the right and y downward, and a film's side
// view.
import ./film { Film }
import ./lattice { Lattice }
import ./numerals
import ./physics { Edge, Kelvin, Sample }
import ./png { Color }

const terminal_width = 80
const max_snapshots = 4
const gutter = 3

// Two of these fit across a terminal. A larger slice shows its corner.
const max_snapshot_edge = 36

// A slice drawn in text. A character is one site wide and two high, so that sites look square.
data Snapshot { temperature: Kelvin, width: Int, lines: List<Text> }

fn Snapshot.new(lattice: Lattice, sample: Sample, temperature: Kelvin) -> Snapshot {
  width = min(lattice.edge, max_snapshot_edge)
  var lines = List<Text>()
  for y in 0..width by 2 {
    var line = ""
    for x in 0..width {
      upper = lattice.holds_b(sample, x, y, 0)
      lower = y + 1 < width and lattice.holds_b(sample, x, y + 1, 0)
      line.add(blocks(upper, lower))
    }

    lines.push(line)
  }

  Snapshot { temperature, width, lines }
}

table blocks(upper: Bool, lower: Bool) -> Str {
  true  | true  => "█"
  true  | false => "▀"
  false | true  => "▄"
  false | false => " "
}

// One sample's slices at a few of a run's stages.
pub type Gallery { sample: Sample, stage_numbers: List<Int>, snapshots: List<Snapshot> = [] }

pub fn Gallery.new(sample: Sample, stage_count: Int) -> Gallery {
  Gallery { sample, stage_numbers: stages_to_draw(stage_count) }
}

// Returns the numbers of the first stage, the last, and some that are evenly spaced between them.
fn stages_to_draw(stage_count: Int) -> List<Int> {
  count = min(stage_count, max_snapshots)
  List.filled_by(count, i => 1 + i * (stage_count - 1) / max(count - 1, 1))
}

// Keeps the slice only if this is one of the stages to draw.
pub fn Gallery.add(edit self, stage_number: Int, temperature: Kelvin, lattice: Lattice) {
  if @stage_numbers.has(stage_number) {
    @snapshots.push(Snapshot.new(lattice, @sample, temperature))
  }
}

pub fn Gallery.draw(self, edge: Int) -> Text {
  require @snapshots.size > 0

  width = @snapshots[0].width
  corner = if width < edge { " (a corner, {width} sites wide)" } else { "" }
  var out = "Sample {@sample} at z = 0{corner}, with B filled in:"

  frames = @snapshots.map(snapshot => snapshot.framed())
  column = max(width + 2, "1000000.000 K".size)
  for row in frames.chunks(if 4 * column + 3 * gutter <= terminal_width { 4 } else { 2 }) {
    out.add("\n")
    for i in 0..row[0].size {
      out.add("\n{row.map(frame => frame[i].pad_end(column)).join(" ".repeat(gutter)).trim_end()}")
    }
  }

  out
}

fn Snapshot.framed(self) -> List<Text> {
  rule = "─".repeat(@width)
  var lines: List<Text> = ["{numerals.short(@temperature)} K", "┌{rule}┐"]
  for line in @lines { lines.push("│{line}│") }
  lines.push("└{rule}┘")
  lines
}

// The colors of A, of B, of the gaps and of stranded atoms, which only a side view shows.
const palette: png.Palette = [[0xf4, 0xc9, 0x5d], [0x1d, 0x35, 0x57], [0xff, 0xff, 0xff], [0, 0, 0]]
const side_palette: png.Palette = [palette[0], palette[1], palette[2], [0xd6, 0x28, 0x28]]
const gap_color: Color = 2
const stranded_color: Color = 3
const gap_pixels = 6
const tiles_across = 8

// A small slice is magnified to about this many pixels across.
const tile_pixels = 128

// Every sample's whole slice, in rows from the top. A site is repeated for each pixel across it.
pub type Sheet {
  scale: Int,
  width: Int,
  colors: png.Palette,
  atoms: List<u64>,
  stranded: List<u64>,
}

pub fn Sheet.of(lattice: Lattice) -> Sheet {
  Sheet.gather(lattice.edge, palette, (x, y) => (lattice.site(x, y, 0), 0))
}

// The slice at y = 0, with x to the right and B's electrode at the top.
pub fn Sheet.side_view(film: Film) -> Sheet {
  edge = film.atoms.edge
  Sheet.gather(edge, side_palette, (x, down) => {
    z = edge - 1 - down
    (film.atoms.at(x, 0, z), ~film.live.at(x, 0, z))
  })
}

// A slice's sites are far apart in memory, so they're only gathered once. `site` returns the
// samples that hold B at a place in the picture, and those whose atom there is stranded.
fn Sheet.gather(edge: Edge, colors: png.Palette, site: fn(Int, Int) -> (u64, u64)) -> Sheet {
  scale = max(tile_pixels / edge, 1)
  width = edge * scale
  var atoms = List<u64>(), stranded = List<u64>()
  atoms.reserve(edge * width)
  stranded.reserve(edge * width)
  for down in 0..edge {
    for across in 0..edge {
      (holds_b, is_stranded) = site(across, down)
      for _ in 0..scale {
        atoms.push(holds_b)
        stranded.push(is_stranded)
      }
    }
  }

  Sheet { scale, width, colors, atoms, stranded }
}

// Passes `add` a PNG file with the samples in eight rows of eight.
pub fn Sheet.write<E>(self, add: fn([u8]) fails E) {
  pitch = @width + gap_pixels
  side = tiles_across * pitch + gap_pixels
  png.write(side, side, @colors, (top, edit colors) => {
    colors.fill(gap_color)
    if top % pitch < gap_pixels { return }

    down = (top % pitch - gap_pixels) / @scale
    for column in 0..tiles_across {
      left = gap_pixels + column * pitch
      paint_sample(
        @atoms.chunk(down, @width),
        @stranded.chunk(down, @width),
        top / pitch * tiles_across + column,
        edit colors[left..left + @width],
      )
    }
  }, add)
}

simd fn paint_sample(atoms: [u64], stranded: [u64], sample: Sample, edit colors: [Color]) {
  require colors.size == atoms.size, stranded.size == atoms.size

  for x in 0..atoms.size {
    is_stranded = (stranded[x] >> sample) & 1 == 1
    colors[x] = if is_stranded { stranded_color } else { Color((atoms[x] >> sample) & 1) }
  }
}
