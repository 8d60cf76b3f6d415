// One plane of the lattice.
//
// The sites are stored in lines that run along the cube's long diagonal. Bonds that are one step
// apart along that diagonal never have ends that are neighbors, whichever way they point. So a
// whole line of swaps can be decided at once, and each of its neighbors is another run of words.
//
// The site at `at` on line `line` of plane `plane` has x = plane + at, y = line + at and z = at,
// modulo the edge. So a step in x leads to the next plane, a step in y to the next line, and a step
// down in z to the next plane, the next line and the position before.
import ./choices { Position }
import ./physics { Axis, Edge, sample_count }
import ./rows { Row, lanes, load, row, store }
import ./swaps { Batch, Offers, SlicedChances, batch_size, max_depth }

// `words` has the lines one after another, each starting on a whole vector. A line has copies of
// its last two sites before it, and of its first after it, so it can be read from a shifted start.
//
// `numbers_per_row` is about how many numbers a row compared with a chance in the last
// visit. It only affects the speed.
pub type Plane { edge: Edge, words: List<u64>, numbers_per_row: Int = lanes * sample_count }

inline fn stride(edge: Edge) -> Int { (edge + 3).round_up(lanes) }

// Where a line's first site is in `words`.
type Start = Int where lanes <= it < 1 << 21

// The vector at each end is for the first line's margin, and for reading past the last line.
pub fn Plane.new(edge: Edge) -> Plane {
  Plane { edge, words: List.filled(edge * stride(edge) + 2 * lanes, u64(0)) }
}

// Has `change` edit each line's sites, in order.
pub inline fn Plane.edit_lines(edit self, change: fn(edit [u64])) {
  for line in 0..@edge {
    start = @start(line)
    change(edit @words[start..start + @edge])
    refresh_margins(edit @words, start, @edge)
  }
}

// Moves the plane out without copying it. What's left has no sites, until it's put back.
pub fn Plane.lend(edit self) -> Plane {
  Plane { edge: @edge, words: replace(edit @words, []), numbers_per_row: @numbers_per_row }
}

pub inline fn Plane.line(self, line: Int) -> [u64] {
  start = @start(line)
  @words[start..start + @edge]
}

// Returns the sites from `at` on, and padding after the line's end. The line's number wraps.
pub inline fn Plane.row(self, line: Int, at: Int) -> Row {
  require -2 <= at < @edge

  load(@words, @start(line) + at)
}

inline fn Plane.start(self, line: Int) -> Start { line_start(line, @edge) }
inline fn line_start(line: Int, edge: Edge) -> Start { wrap(line, edge) * stride(edge) + lanes }

inline fn refresh_margins(edit words: [u64], start: Start, edge: Edge) {
  words[start + edge] = words[start]
  words[start - 1] = words[start + edge - 1]
  words[start - 2] = words[start + edge - 2]
}

// Offers a swap across every bond that starts in `here`. `first` is the first offer's position.
pub fn visit(
  before: Plane,
  edit here: Plane,
  edit next: Plane,
  after: Plane,
  chances: SlicedChances,
  first: Position,
) {
  edge = here.edge
  numbers = here.numbers_per_row
  edit own = here.words
  edit other = next.words

  // A straggler costs about three digits, so a digit pays if it settles a third of one per row.
  // There are few to settle if one ingredient is scarce, or the two have separated.
  here.numbers_per_row = if chances.are_all_zero {
    _ = visit_words<1>(before.words, edit own, edit other, after.words, edge, chances, first)
    numbers
  } else if numbers < 16 {
    visit_words<4>(before.words, edit own, edit other, after.words, edge, chances, first)
  } else if numbers < 85 {
    visit_words<7>(before.words, edit own, edit other, after.words, edge, chances, first)
  } else {
    visit_words<max_depth>(before.words, edit own, edit other, after.words, edge, chances, first)
  }
}

// Gives each row `depth` digits, and returns an estimate of `numbers_per_row`.
simd fn visit_words<depth>(
  before: [u64],
  edit here: [u64],
  edit next: [u64],
  after: [u64],
  edge: Edge,
  chances: SlicedChances,
  first: Position,
) -> Int {
  require before.size == here.size, next.size == here.size, after.size == here.size

  var batch = Batch.new(), position = first
  var previous = line_start(-1, edge), own = line_start(0, edge), following = line_start(1, edge)
  for number in 0..edge {
    last = line_start(number + 2, edge)

    // This one test stands in for a guard on every load and store.
    if max(max(previous, own), max(following, last)) + edge + lanes > here.size {
      panic("a plane is too short")
    }

    line = Line { before, after, starts: [previous, own, following, last], edge, chances }
    line.offer<depth>(:x, edit here, edit next, edit batch, edit position)
    line.offer<depth>(:y, edit here, edit next, edit batch, edit position)
    line.offer<depth>(:z, edit here, edit next, edit batch, edit position)
    (previous, own, following) = (own, following, last)
  }

  (batch.stragglers << depth) / (3 * edge * edge.ceil_div(lanes))
}

// What a line's offers only read. `starts` has the line before it, itself and the next two.
type Line {
  before: [u64],
  after: [u64],
  starts: [Start; 4],
  edge: Edge,
  chances: read SlicedChances,
}

// Offers a swap across each of the line's bonds along one axis.
inline fn Line.offer<depth>(
  self,
  axis: Axis,
  edit here: [u64],
  edit next: [u64],
  edit batch: Batch,
  edit position: Position,
) {
  firsts = @starts[1]
  seconds = match axis {
    :x => @starts[1]
    :y => @starts[2]
    :z => @starts[2] - 1
  }

  for from in 0..@edge by batch_size {
    count = min(@edge - from, batch_size)
    var positions = choices.row_from(position), pending: u64 = 0
    for i in 0..count by lanes {
      at = from + i
      if axis is :x { @after.prefetch(@starts[3] + at) }
      offers = Origin {
        before: @before,
        here,
        next,
        after: @after,
        starts: @starts,
        along: at,
      }.offers(axis)

      (flips, unsettled) = batch.decide<depth>(offers, @chances, positions, i, count)
      pending |= unsettled
      for k in 0..lanes { positions[k] = choices.skip_offers(positions[k], lanes) }

      // Two atoms that differ are swapped by flipping both.
      store(edit here, firsts + at, row(k => offers.first[k] ^ flips[k]))
      second = row(k => offers.second[k] ^ flips[k])
      if axis is :y {
        store(edit here, seconds + at, second)
      } else {
        store(edit next, seconds + at, second)
      }
    }

    // No number is below zero.
    if @chances.are_all_zero { pending = 0 }
    while pending != 0 {
      i = pending.trailing_zeros()
      pending &= pending - 1
      flips = batch.settle<depth>(i, @chances, choices.skip_offers(position, i))
      here[firsts + from + i] ^= flips
      if axis is :y { here[seconds + from + i] ^= flips } else { next[seconds + from + i] ^= flips }
    }

    position = choices.skip_offers(position, count)
  }

  // The first swap along z changed a margin, which stands for the last site.
  if axis is :z { next[seconds + @edge] = next[seconds] }
  refresh_margins(edit here, firsts, @edge)
  match axis {
    :x => refresh_margins(edit next, @starts[1], @edge)
    :y => refresh_margins(edit here, @starts[2], @edge)
    :z => refresh_margins(edit next, @starts[2], @edge)
  }
}

// A row of sites in `here`, and the planes and lines that are within reach of its bonds.
type Origin {
  before: [u64],
  here: [u64],
  next: [u64],
  after: [u64],
  starts: [Start; 4],
  along: Int,
}

// Finds the sites around a row of bonds. The second site of each is one step along x or y, or one
// step down z.
inline fn Origin.offers(self, axis: Axis) -> Offers {
  match axis {
    :x => Offers {
      first: @at(0, 0, 0),
      second: @at(1, 0, 0),
      around_first: [@at(-1, 0, 0), @at(0, 1, 0), @at(0, -1, 0), @at(0, 0, 1), @at(0, 0, -1)],
      around_second: [@at(2, 0, 0), @at(1, 1, 0), @at(1, -1, 0), @at(1, 0, 1), @at(1, 0, -1)],
    }
    :y => Offers {
      first: @at(0, 0, 0),
      second: @at(0, 1, 0),
      around_first: [@at(0, -1, 0), @at(1, 0, 0), @at(-1, 0, 0), @at(0, 0, 1), @at(0, 0, -1)],
      around_second: [@at(0, 2, 0), @at(1, 1, 0), @at(-1, 1, 0), @at(0, 1, 1), @at(0, 1, -1)],
    }
    :z => Offers {
      first: @at(0, 0, 0),
      second: @at(0, 0, -1),
      around_first: [@at(0, 0, 1), @at(1, 0, 0), @at(-1, 0, 0), @at(0, 1, 0), @at(0, -1, 0)],
      around_second: [@at(0, 0, -2), @at(1, 0, -1), @at(-1, 0, -1), @at(0, 1, -1), @at(0, -1, -1)],
    }
  }
}

// Returns the sites that are at this offset from each of the row's.
inline fn Origin.at(self, x: Int, y: Int, z: Int) -> Row {
  start = @starts[1 + y - z] + @along + z
  match x - z {
    -1 => load(@before, start)
    0 => load(@here, start)
    1 => load(@next, start)
    else => load(@after, start)
  }
}

// The same as `floor_mod`, without dividing, for a number that's at most one lap out.
pub inline fn wrap(at: Int, size: Int) -> Int {
  require -size <= at < 2 * size

  if at < 0 { at + size } else if at >= size { at - size } else { at }
}
