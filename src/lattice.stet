// All 64 samples, with a word for each site.
import parallel
import ./choices { Choices }
import ./mixing
import ./physics { Chances, Edge, Sample, sample_count }
import ./plain
import ./planes { Plane, wrap }
import ./sweeps

pub type Lattice { pub readonly edge: Edge, planes: List<Plane> }

// A number for each sample.
pub type Counts = [Int; sample_count]

// Gives each sample exactly `b_count` atoms of B, in a random arrangement of its own.
pub fn Lattice.mixed(edge: Edge, b_count: Int, seed: u64) -> Lattice {
  Lattice { edge, planes: mixing.mixed_planes(edge, b_count, seed) }
}

// Offers a swap across every bond of every sample, `count` times. `number` counts earlier sweeps.
pub fn Lattice.sweep(edit self, chances: Chances, choices: Choices, number: Int, count: Int = 1) {
  sweeps.run(edit @planes, chances, choices, number, count)
}

pub fn Lattice.site(self, x: Int, y: Int, z: Int) -> u64 {
  require 0 <= x < @edge, 0 <= y < @edge, 0 <= z < @edge

  @planes[(x - z).floor_mod(@edge)].line((y - z).floor_mod(@edge), 0)[z]
}

pub fn Lattice.holds_b(self, sample: Sample, x: Int, y: Int, z: Int) -> Bool {
  (@site(x, y, z) >> sample) & 1 == 1
}

// Copies one sample out, for the plain version.
pub fn Lattice.crystal(self, sample: Sample) -> plain.Crystal {
  var is_b = List<Bool>()
  plain.each_site(@edge, at => is_b.push(@holds_b(sample, at.x, at.y, at.z)))
  plain.Crystal { edge: @edge, is_b }
}

pub fn Lattice.b_counts(self) -> Counts {
  @count_by_line((plane, line, edit counts) => {
    count_bits(@planes[plane].line(line, 0), edit counts)
  })
}

// Each sample's energy, in units of the attraction.
pub fn Lattice.unlike_bonds(self) -> Counts {
  @count_by_line((plane, line, edit counts) => {
    here = @planes[plane]
    next = @planes[wrap(plane + 1, @edge)]
    own = here.line(line, 0)
    for neighbors in [next.line(line, 0), here.line(line + 1, 0), next.line(line + 1, -1)] {
      count_differences(own, neighbors, edit counts)
    }
  })
}

fn Lattice.count_by_line(self, count: pure fn(Int, Int, edit Counts)) -> Counts {
  parallel.fold(
    @edge,
    @edge,
    [0; sample_count],
    (edit counts, plane) => {
      for line in 0..@edge { count(plane, line, edit counts) }
    },
    (edit counts, take part) => {
      for sample in 0..sample_count { counts[sample] += part[sample] }
    },
  )
}

simd fn count_bits(words: [u64], edit counts: Counts) {
  for word in words { tally(word, edit counts) }
}

simd fn count_differences(a: [u64], b: [u64], edit counts: Counts) {
  require a.size == b.size

  for i, word in a { tally(word ^ b[i], edit counts) }
}

// A count can't pass the number of bonds, and a guard on each sum would more than double the time.
inline fn tally(word: u64, edit counts: Counts) {
  for sample in 0..sample_count { counts[sample] = counts[sample] +% Int((word >> sample) & 1) }
}
