// All 64 samples, with a word for each site.
import parallel
import ./choices { Choices }
import ./cube { Point, sum_to }
import ./mixing
import ./model
import ./samples
import ./physics { Chances, Edge, Sample, sample_count }
import ./plain
import ./planes { Plane, wrap }
import ./rows { Row, lanes, row }
import ./course { Course }
import ./sweeps { Sharing }
import ./tally { Counts, Square, number_in }

pub type Lattice { pub readonly edge: Edge, planes: List<Plane> }
  claim samples.is_whole(@planes, @edge)

// One sample, as the model sees it.
pub spec fn Lattice.sample(self, sample: Int) -> plain.Crystal {
  samples.crystal_of(@planes, @edge, sample)
}

// Gives each sample exactly `b_count` atoms of B, in a random arrangement of its own.
pub fn Lattice.mixed(edge: Edge, b_count: Int, seed: u64) -> Lattice {
  claim result.edge == edge,
    every sample in 0..64 { model.b_count(result.sample(sample)) == b_count }

  Lattice { edge, planes: mixing.mixed_planes(edge, b_count, seed) }
}

// Offers a swap across every bond of every sample, `count` times. `number` counts earlier sweeps.
pub fn Lattice.sweep(
  edit self,
  chances: Chances,
  choices: Choices,
  number: Int,
  count: Int = 1,
  sharing: Sharing = Sharing {},
) {
  claim @edge == old @edge
  claim if sharing.is_proved(@edge) {
    every sample in 0..64 {
      @sample(sample) == Course { chances, sample }.after_sweeps(
        (old self).sample(sample),
        choices,
        number,
        count,
      )
    }
  }

  sweeps.run(edit @planes, chances, choices, number, count, sharing)
}

pub fn Lattice.site(self, x: Int, y: Int, z: Int) -> u64 {
  require 0 <= x < @edge, 0 <= y < @edge, 0 <= z < @edge
  claim every sample in 0..64 {
    has_bit(result, sample) == model.is_b(@sample(sample), Point { x, y, z })
  }

  prove every sample in 0..64 {
    model.is_b(@sample(sample), Point { x, y, z })
      == samples.holds_b(@planes, @edge, sample, Point { x, y, z })
  } by {
    samples.crystal_has_the_sites(@planes, @edge, sample, Point { x, y, z })
  }

  @planes[wrap(x - z, @edge)].line(wrap(y - z, @edge))[z]
}

pub fn Lattice.holds_b(self, sample: Sample, x: Int, y: Int, z: Int) -> Bool {
  claim result == model.is_b(@sample(sample), Point { x, y, z })

  (@site(x, y, z) >> sample) & 1 == 1
}

// Copies one sample out, for the plain version.
pub fn Lattice.crystal(self, sample: Sample) -> plain.Crystal {
  claim result == @sample(sample)

  edge = @edge
  is_b = List.filled_by(
    edge * edge * edge,
    i => @holds_b(sample, i % edge, i / edge % edge, i / edge / edge),
  )
  prove every i in 0..is_b.size { is_b[i] == @sample(sample).is_b[i] } by {
    samples.every_index_has_a_site(i, edge)
    unfold model.is_b(@sample(sample), samples.site_with_index(i, edge))
  }

  plain.Crystal { edge: @edge, is_b }
}

pub fn Lattice.b_counts(self) -> Counts {
  spec planes = @planes
  claim every sample in 0..64 { result[sample] == model.b_count(@sample(sample)) }

  parts = parallel.filled_by(@edge, plane => count_b(@planes[plane]))
  prove every sample in 0..64 {
    tally.sum_of(parts, @edge, sample) == model.b_count(@sample(sample))
  } by {
    cube.same_sums(
      @edge,
      plane => tally.part_of(parts, plane, sample),
      plane => samples.b_count(planes, plane, sample),
    )
    samples.planes_hold_every_b(planes, @edge, sample)
  }

  tally.add_up(parts)
}

// Each sample's energy, in units of the attraction.
pub fn Lattice.unlike_bonds(self) -> Counts {
  spec planes = @planes
  spec edge = @edge
  claim every sample in 0..64 { result[sample] == model.energy(@sample(sample)) }

  parts = parallel.filled_by(
    @edge,
    plane => count_unlike(@planes[plane], @planes[wrap(plane + 1, @edge)]),
  )
  prove every sample in 0..64 {
    tally.sum_of(parts, edge, sample) == model.energy(@sample(sample))
  } by {
    cube.same_sums(
      edge,
      plane => tally.part_of(parts, plane, sample),
      plane => samples.unlike_count(planes, edge, plane, sample),
    )
    samples.planes_hold_every_bond(planes, edge, sample)
  }

  tally.add_up(parts)
}

simd fn count_b(plane: Plane) -> Counts {
  claim every sample in 0..64 { result[sample] == plane.b_count(sample) }

  tally.of_square(AtomsOfB { plane })
}

data AtomsOfB { plane: read Plane }

AtomsOfB is Square {
  inline fn edge(self) -> Edge { @plane.edge }

  spec fn number(self, line: Int, at: Int, sample: Int) -> Int {
    Int(has_bit(@plane.word(line, at), sample))
  }

  inline fn numbers(self, line: Int, at: Int) -> (Row, Row) { (@plane.row(line, at), [0; lanes]) }
}

simd fn count_unlike(here: Plane, next: Plane) -> Counts {
  require next.edge == here.edge
  claim every sample in 0..64 {
    result[sample] == samples.unlike_in_plane(here, next, sample)
  }

  tally.of_square(UnlikeBonds { here, next })
}

// Three bonds start at each site of `here`.
data UnlikeBonds { here: read Plane, next: read Plane } where next.edge == here.edge

UnlikeBonds is Square {
  inline fn edge(self) -> Edge { @here.edge }

  spec fn number(self, line: Int, at: Int, sample: Int) -> Int {
    samples.unlike_at(@here, @next, line, at, sample)
  }

  inline fn numbers(self, line: Int, at: Int) -> (Row, Row) {
    unlike_in_row(@here, @next, line, at)
  }
}

inline fn unlike_in_row(here: Plane, next: Plane, line: Int, at: Int) -> (Row, Row) {
  proved require next.edge == here.edge
  claim every sample in 0..64 {
    every k in 0..min(here.edge - at, lanes) {
      number_in(result.0, result.1, k, sample)
        == samples.unlike_at(here, next, line, at + k, sample)
    }
  }

  own = here.row(line, at)
  x = next.row(line, at)
  y = here.row(line + 1, at)
  z = next.row(line + 1, at - 1)
  tally.add_rows(row(k => own[k] ^ x[k]), row(k => own[k] ^ y[k]), row(k => own[k] ^ z[k]))
}
