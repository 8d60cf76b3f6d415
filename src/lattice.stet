// All 64 samples, with a word for each site.
//
// The sites are stored in lines that run along the cube's long diagonal. Bonds that are one step
// apart along that diagonal never have ends that are neighbors, whichever way they point. So a
// whole line of swaps can be decided at once, and each of its neighbors is another run of words.
//
// The site at `at` on line `line` of plane `plane` has x = plane + at, y = line + at and z = at,
// modulo the edge. So a step in x leads to the next plane, a step in y to the next line, and a step
// down in z to the next plane, the next line and the position before.
import parallel
import splitmix
import ./choices { Choices }
import ./physics { Axis, Chances, Edge, Sample, sample_count }
import ./plain
import ./slabs
import ./swaps { Offers, SlicedChances, lanes }

// A line has copies of its other end on both sides, so that it can be read from a shifted start.
const margin = 2

// `words` has the lines one after another, each with its margins, and padded to whole vectors.
type Plane { edge: Edge, words: List<u64> }

pub type Lattice { pub readonly edge: Edge, planes: List<Plane> }

// A number for each sample.
pub type Counts = [Int; sample_count]

// Gives each sample exactly `b_count` atoms of B, in a random arrangement of its own.
pub fn Lattice.mixed(edge: Edge, b_count: Int, seed: u64) -> Lattice {
  require 0 <= b_count <= edge * edge * edge

  // Flipping the seed starts this far from the numbers that decide swaps.
  var dealer = Dealer {
    position: splitmix.mix(~seed),
    sites_left: u32(edge * edge * edge),
    b_left: [u64(b_count); sample_count],
  }

  var planes = List.filled_by(edge, _ => Plane.new(edge))
  for edit plane in planes {
    for line in 0..edge {
      start = plane.start(line)
      dealer.deal(edit plane.words[start..start + edge])
      plane.refresh_margins(line)
    }
  }

  Lattice { edge, planes }
}

// Offers a swap across every bond of every sample. `number` counts the sweeps before this one.
pub fn Lattice.sweep(edit self, chances: Chances, choices: Choices, number: Int) {
  sweep = Sweep { edge: @edge, chances: SlicedChances.new(chances), choices, number }
  bounds = slabs.bounds(@edge)
  parallel.parts(edit @planes, bounds, (i, edit slab) => {
    for plane in slabs.inside(bounds[i], bounds[i + 1]) {
      sweep.visit(edit slab, plane - bounds[i], plane)
    }
  })

  // Turning the list of planes brings each seam inside a slab. No words are moved.
  @planes.rotate_left(slabs.seam_reach)
  parallel.parts(edit @planes, bounds, (i, edit slab) => {
    for plane in slabs.seam(bounds[i + 1]) {
      sweep.visit(edit slab, plane - bounds[i] - slabs.seam_reach, plane % sweep.edge)
    }
  })

  @planes.rotate_left(@edge - slabs.seam_reach)
}

pub fn Lattice.site(self, x: Int, y: Int, z: Int) -> u64 {
  require 0 <= x < @edge, 0 <= y < @edge, 0 <= z < @edge

  @planes[(x - z).floor_mod(@edge)].line((y - z).floor_mod(@edge), 0)[z]
}

pub fn Lattice.holds_b(self, sample: Sample, x: Int, y: Int, z: Int) -> Bool {
  (@site(x, y, z) >> sample) & 1 == 1
}

// Copies one sample out, for the plain version.
pub fn Lattice.crystal(self, sample: Sample) -> plain.Crystal {
  var is_b = List<Bool>()
  plain.each_site(@edge, at => is_b.push(@holds_b(sample, at.x, at.y, at.z)))
  plain.Crystal { edge: @edge, is_b }
}

pub fn Lattice.b_counts(self) -> Counts {
  @count_by_line((plane, line, edit counts) => {
    count_bits(@planes[plane].line(line, 0)[..@edge], edit counts)
  })
}

// Each sample's energy, in units of the attraction.
pub fn Lattice.unlike_bonds(self) -> Counts {
  @count_by_line((plane, line, edit counts) => {
    here = @planes[plane]
    next = @planes[wrap(plane + 1, @edge)]
    own = here.line(line, 0)[..@edge]
    for neighbors in [next.line(line, 0), here.line(line + 1, 0), next.line(line + 1, -1)] {
      count_differences(own, neighbors[..@edge], edit counts)
    }
  })
}

fn Lattice.count_by_line(self, count: pure fn(Int, Int, edit Counts)) -> Counts {
  parallel.fold(
    @edge,
    @edge,
    [0; sample_count],
    (edit counts, plane) => {
      for line in 0..@edge { count(plane, line, edit counts) }
    },
    (edit counts, take part) => {
      for sample in 0..sample_count { counts[sample] += part[sample] }
    },
  )
}

simd fn count_bits(words: [u64], edit counts: Counts) {
  for word in words { tally(word, edit counts) }
}

simd fn count_differences(a: [u64], b: [u64], edit counts: Counts) {
  require a.size == b.size

  for i, word in a { tally(word ^ b[i], edit counts) }
}

// A count can't pass the number of bonds, and a guard on each sum would more than double the time.
inline fn tally(word: u64, edit counts: Counts) {
  for sample in 0..sample_count { counts[sample] = counts[sample] +% Int((word >> sample) & 1) }
}

type Sweep { edge: Edge, chances: SlicedChances, choices: Choices, number: Int }

// Offers a swap across every bond that starts in one plane, which is at `index` in the slab.
fn Sweep.visit(self, edit slab: [Plane], index: Int, plane: Int) {
  here = index.floor_mod(slab.size)
  next = wrap(here + 1, slab.size)
  var accepted = List.filled(padded(@edge), u64(0))
  for line in 0..@edge {
    for axis in Axis.all {
      first = @choices.for_line(@number, plane, line, axis)
      swaps.decide(Origin { slab, index: here, line }.offers(axis), @chances, first, edit accepted)

      // Two atoms that differ are swapped by flipping both.
      flips = accepted[..@edge]
      slab[here].flip(line, flips)
      match axis {
        :x => slab[next].flip(line, flips)
        :y => slab[here].flip(line + 1, flips)
        :z => slab[next].flip_one_back(line + 1, flips)
      }
    }
  }
}

// A line of a slab.
type Origin { slab: [Plane], index: Int, line: Int }

// Finds the sites around a line of bonds. The second site of each is one step along x or y, or one
// step down z.
inline fn Origin.offers(self, axis: Axis) -> Offers {
  match axis {
    :x => Offers {
      first: @at(0, 0, 0),
      second: @at(1, 0, 0),
      around_first: [@at(-1, 0, 0), @at(0, 1, 0), @at(0, -1, 0), @at(0, 0, 1), @at(0, 0, -1)],
      around_second: [@at(2, 0, 0), @at(1, 1, 0), @at(1, -1, 0), @at(1, 0, 1), @at(1, 0, -1)],
    }
    :y => Offers {
      first: @at(0, 0, 0),
      second: @at(0, 1, 0),
      around_first: [@at(0, -1, 0), @at(1, 0, 0), @at(-1, 0, 0), @at(0, 0, 1), @at(0, 0, -1)],
      around_second: [@at(0, 2, 0), @at(1, 1, 0), @at(-1, 1, 0), @at(0, 1, 1), @at(0, 1, -1)],
    }
    :z => Offers {
      first: @at(0, 0, 0),
      second: @at(0, 0, -1),
      around_first: [@at(0, 0, 1), @at(1, 0, 0), @at(-1, 0, 0), @at(0, 1, 0), @at(0, -1, 0)],
      around_second: [@at(0, 0, -2), @at(1, 0, -1), @at(-1, 0, -1), @at(0, 1, -1), @at(0, -1, -1)],
    }
  }
}

// Returns the sites that are at this offset from each of the line's.
inline fn Origin.at(self, x: Int, y: Int, z: Int) -> [u64] {
  @slab[wrap(@index + x - z, @slab.size)].line(@line + y - z, z)
}

// Deals B to each site with a chance of b_left / sites_left. That makes every arrangement equally
// likely, and uses up the B exactly.
type Dealer { position: u64, sites_left: u32, b_left: [u64; sample_count] }

simd fn Dealer.deal(edit self, edit sites: [u64]) {
  var b_left = @b_left
  for edit site in sites {
    position = @position
    sites_left = u64(@sites_left)
    var word: u64 = 0
    for sample in 0..sample_count {
      random = splitmix.mix(position +% u64(sample) *% splitmix.increment) >> 32
      is_b = (random * sites_left) >> 32 < b_left[sample]
      b_left[sample] = if is_b { b_left[sample] - 1 } else { b_left[sample] }
      word |= if is_b { u64(1) << sample } else { 0 }
    }

    site = word
    @position = position +% sample_count *% splitmix.increment
    @sites_left -= 1
  }

  @b_left = b_left
}

fn Plane.new(edge: Edge) -> Plane {
  Plane { edge, words: List.filled(edge * stride(edge), u64(0)) }
}

// Returns a line's words and its padding, starting at position `shift`. The line's number wraps.
inline fn Plane.line(self, line: Int, shift: Int) -> [u64] {
  require -margin <= shift <= margin

  start = @start(line) + shift
  @words[start..start + padded(@edge)]
}

inline fn Plane.start(self, line: Int) -> Int { wrap(line, @edge) * stride(@edge) + margin }

inline fn Plane.flip(edit self, line: Int, flips: [u64]) {
  start = @start(line)
  flip_all(edit @words[start..start + @edge], flips)
  @refresh_margins(line)
}

// Applies `flips[i]` at position i - 1, so the first wraps around to the line's end.
inline fn Plane.flip_one_back(edit self, line: Int, flips: [u64]) {
  start = @start(line)
  flip_all(edit @words[start..start + @edge - 1], flips[1..])
  @words[start + @edge - 1] ^= flips[0]
  @refresh_margins(line)
}

simd fn flip_all(edit words: [u64], flips: [u64]) {
  require words.size == flips.size

  for i in 0..words.size { words[i] ^= flips[i] }
}

inline fn Plane.refresh_margins(edit self, line: Int) {
  start = @start(line)
  for i in 0..margin {
    @words[start + @edge + i] = @words[start + i]
    @words[start - 1 - i] = @words[start + @edge - 1 - i]
  }
}

inline fn padded(edge: Edge) -> Int { edge.round_up(lanes) }
inline fn stride(edge: Edge) -> Int { padded(edge) + 2 * margin }

// The same as `floor_mod`, without dividing, for a number that's at most one lap out.
inline fn wrap(at: Int, size: Int) -> Int {
  require -size <= at < 2 * size

  if at < 0 { at + size } else if at >= size { at - size } else { at }
}
