// One plane of the lattice.
//
// The sites are stored in lines that run along the cube's long diagonal. Bonds that are one step
// apart along that diagonal never have ends that are neighbors, whichever way they point. So a
// whole line of swaps can be decided at once, and each of its neighbors is another run of words.
//
// The site at `at` on line `line` of plane `plane` has x = plane + at, y = line + at and z = at,
// modulo the edge. So a step in x leads to the next plane, a step in y to the next line, and a step
// down in z to the next plane, the next line and the position before.
import ./choices { Position }
import ./physics { Axis, Edge }
import ./rows { lanes }
import ./swaps { Offers, SlicedChances }

// A line has copies of its other end on both sides, so that it can be read from a shifted start.
const margin = 2

// `words` has the lines one after another, each with its margins, and padded to whole vectors.
pub type Plane { edge: Edge, words: List<u64> }

// Offers a swap across every bond that starts in `here`. `first` is the first offer's position.
pub fn visit(
  before: Plane,
  edit here: Plane,
  edit next: Plane,
  after: Plane,
  chances: SlicedChances,
  first: Position,
) {
  edge = here.edge
  var accepted = List.filled(padded(edge), u64(0)), position = first
  for line in 0..edge {
    for axis in Axis.all {
      swaps.decide(
        Origin { before, here, next, after, line }.offers(axis),
        chances,
        position,
        edit accepted,
      )
      position = choices.skip_offers(position, edge)

      // Two atoms that differ are swapped by flipping both.
      flips = accepted[..edge]
      here.flip(line, flips)
      match axis {
        :x => next.flip(line, flips)
        :y => here.flip(line + 1, flips)
        :z => next.flip_one_back(line + 1, flips)
      }
    }
  }
}

// A line of `here`, and the planes that are within reach of its bonds.
type Origin { before: read Plane, here: read Plane, next: read Plane, after: read Plane, line: Int }

// Finds the sites around a line of bonds. The second site of each is one step along x or y, or one
// step down z.
inline fn Origin.offers(self, axis: Axis) -> Offers {
  match axis {
    :x => Offers {
      first: @at(0, 0, 0),
      second: @at(1, 0, 0),
      around_first: [@at(-1, 0, 0), @at(0, 1, 0), @at(0, -1, 0), @at(0, 0, 1), @at(0, 0, -1)],
      around_second: [@at(2, 0, 0), @at(1, 1, 0), @at(1, -1, 0), @at(1, 0, 1), @at(1, 0, -1)],
    }
    :y => Offers {
      first: @at(0, 0, 0),
      second: @at(0, 1, 0),
      around_first: [@at(0, -1, 0), @at(1, 0, 0), @at(-1, 0, 0), @at(0, 0, 1), @at(0, 0, -1)],
      around_second: [@at(0, 2, 0), @at(1, 1, 0), @at(-1, 1, 0), @at(0, 1, 1), @at(0, 1, -1)],
    }
    :z => Offers {
      first: @at(0, 0, 0),
      second: @at(0, 0, -1),
      around_first: [@at(0, 0, 1), @at(1, 0, 0), @at(-1, 0, 0), @at(0, 1, 0), @at(0, -1, 0)],
      around_second: [@at(0, 0, -2), @at(1, 0, -1), @at(-1, 0, -1), @at(0, 1, -1), @at(0, -1, -1)],
    }
  }
}

// Returns the sites that are at this offset from each of the line's.
inline fn Origin.at(self, x: Int, y: Int, z: Int) -> [u64] {
  line = @line + y - z
  match x - z {
    -1 => @before.line(line, z)
    0 => @here.line(line, z)
    1 => @next.line(line, z)
    else => @after.line(line, z)
  }
}

pub fn Plane.new(edge: Edge) -> Plane {
  Plane { edge, words: List.filled(edge * stride(edge), u64(0)) }
}

// Has `set` write each line's sites, in order.
pub inline fn Plane.fill(edit self, set: fn(Int, edit [u64])) {
  for line in 0..@edge {
    start = @start(line)
    set(line, edit @words[start..start + @edge])
    @refresh_margins(line)
  }
}

// Moves the plane out without copying it. What's left has no sites, until it's put back.
pub fn Plane.lend(edit self) -> Plane { Plane { edge: @edge, words: replace(edit @words, []) } }

// Returns a line's words and its padding, starting at position `shift`. The line's number wraps.
pub inline fn Plane.line(self, line: Int, shift: Int) -> [u64] {
  require -margin <= shift <= margin

  start = @start(line) + shift
  @words[start..start + padded(@edge)]
}

inline fn Plane.start(self, line: Int) -> Int { wrap(line, @edge) * stride(@edge) + margin }

inline fn Plane.flip(edit self, line: Int, flips: [u64]) {
  start = @start(line)
  flip_all(edit @words[start..start + @edge], flips)
  @refresh_margins(line)
}

// Applies `flips[i]` at position i - 1, so the first wraps around to the line's end.
inline fn Plane.flip_one_back(edit self, line: Int, flips: [u64]) {
  start = @start(line)
  flip_all(edit @words[start..start + @edge - 1], flips[1..])
  @words[start + @edge - 1] ^= flips[0]
  @refresh_margins(line)
}

simd fn flip_all(edit words: [u64], flips: [u64]) {
  require words.size == flips.size

  for i in 0..words.size { words[i] ^= flips[i] }
}

inline fn Plane.refresh_margins(edit self, line: Int) {
  start = @start(line)
  for i in 0..margin {
    @words[start + @edge + i] = @words[start + i]
    @words[start - 1 - i] = @words[start + @edge - 1 - i]
  }
}

inline fn padded(edge: Edge) -> Int { edge.round_up(lanes) }
inline fn stride(edge: Edge) -> Int { padded(edge) + 2 * margin }

// The same as `floor_mod`, without dividing, for a number that's at most one lap out.
pub inline fn wrap(at: Int, size: Int) -> Int {
  require -size <= at < 2 * size

  if at < 0 { at + size } else if at >= size { at - size } else { at }
}
