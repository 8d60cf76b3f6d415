// All 64 samples, with a word for each site.
import parallel
import ./choices { Choices }
import ./cube { Point }
import ./mixing
import ./model
import ./samples
import ./physics { Chances, Edge, Sample, sample_count }
import ./plain
import ./planes { Plane, wrap }
import ./rows { add_bits, lanes }
import ./sweeps
import ./tally { Counts, Tally }

pub type Lattice { pub readonly edge: Edge, planes: List<Plane> }

// One sample, as the model sees it.
pub spec fn Lattice.sample(self, sample: Int) -> plain.Crystal {
  samples.crystal_of(@planes, @edge, sample)
}

pub spec fn Lattice.is_whole(self) -> Bool { samples.is_whole(@planes, @edge) }

// Gives each sample exactly `b_count` atoms of B, in a random arrangement of its own.
pub fn Lattice.mixed(edge: Edge, b_count: Int, seed: u64) -> Lattice {
  Lattice { edge, planes: mixing.mixed_planes(edge, b_count, seed) }
}

// Offers a swap across every bond of every sample, `count` times. `number` counts earlier sweeps.
pub fn Lattice.sweep(edit self, chances: Chances, choices: Choices, number: Int, count: Int = 1) {
  sweeps.run(edit @planes, chances, choices, number, count)
}

pub fn Lattice.site(self, x: Int, y: Int, z: Int) -> u64 {
  require 0 <= x < @edge, 0 <= y < @edge, 0 <= z < @edge
  claim if @is_whole() {
    every sample in 0..64 {
      has_bit(result, sample) == model.is_b(@sample(sample), Point { x, y, z })
    }
  }

  prove every sample in 0..64 {
    if @is_whole() {
      model.is_b(@sample(sample), Point { x, y, z })
        == samples.holds_b(@planes, @edge, sample, Point { x, y, z })
    }
  } by {
    samples.crystal_has_the_sites(@planes, @edge, sample, Point { x, y, z })
  }

  @planes[wrap(x - z, @edge)].line(wrap(y - z, @edge))[z]
}

pub fn Lattice.holds_b(self, sample: Sample, x: Int, y: Int, z: Int) -> Bool {
  claim if @is_whole() { result == model.is_b(@sample(sample), Point { x, y, z }) }

  (@site(x, y, z) >> sample) & 1 == 1
}

// Copies one sample out, for the plain version.
pub fn Lattice.crystal(self, sample: Sample) -> plain.Crystal {
  claim if @is_whole() { result == @sample(sample) }

  edge = @edge
  is_b = List.filled_by(
    edge * edge * edge,
    i => @holds_b(sample, i % edge, i / edge % edge, i / edge / edge),
  )
  prove every i in 0..is_b.size {
    if @is_whole() { is_b[i] == @sample(sample).is_b[i] }
  } by {
    samples.every_index_has_a_site(i, edge)
    unfold samples.site_with_index(i, edge)
    unfold model.is_b(@sample(sample), samples.site_with_index(i, edge))
  }

  plain.Crystal { edge: @edge, is_b }
}

pub fn Lattice.b_counts(self) -> Counts { @sum_planes(plane => count_b(@planes[plane], @edge)) }

// Each sample's energy, in units of the attraction.
pub fn Lattice.unlike_bonds(self) -> Counts {
  @sum_planes(plane => count_unlike(@planes[plane], @planes[wrap(plane + 1, @edge)], @edge))
}

fn Lattice.sum_planes(self, count: pure fn(Int) -> Counts) -> Counts {
  parallel.fold(
    @edge,
    @edge,
    [0; sample_count],
    (edit counts, plane) => add_counts(edit counts, count(plane)),
    (edit counts, take part) => add_counts(edit counts, part),
  )
}

fn add_counts(edit counts: Counts, more: Counts) {
  for sample in 0..sample_count { counts[sample] += more[sample] }
}

simd fn count_b(plane: Plane, edge: Edge) -> Counts {
  var tally = Tally.new()
  for line in 0..edge {
    tally.add_line(edge, at => (plane.row(line, at), [0; lanes]))
  }

  tally.counts()
}

// Counts the three bonds that start at each site of `here`.
simd fn count_unlike(here: Plane, next: Plane, edge: Edge) -> Counts {
  var tally = Tally.new()
  for line in 0..edge {
    tally.add_line(edge, at => {
      own = here.row(line, at)
      x = next.row(line, at)
      y = here.row(line + 1, at)
      z = next.row(line + 1, at - 1)
      var ones = [u64(0); lanes], twos = [u64(0); lanes]
      for k in 0..lanes {
        (ones[k], twos[k]) = add_bits(own[k] ^ x[k], own[k] ^ y[k], own[k] ^ z[k])
      }

      (ones, twos)
    })
  }

  tally.counts()
}
