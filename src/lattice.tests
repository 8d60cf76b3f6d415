import ./physics { Kelvin }
import ./replay

type SmallEdge = Int where 3 <= it <= 10

test "every sample starts with the number of B that was asked for" (
  edge: SmallEdge,
  share: u8,
  seed: u64,
  sample: Sample,
) {
  b_count = edge * edge * edge * Int(share) / 255
  lattice = Lattice.mixed(edge, b_count, seed)
  expect lattice.b_counts() == [b_count; 64]
  expect lattice.crystal(sample).b_count() == b_count
}

test "the unlike bonds are those that the plain version counts" (edge: SmallEdge, seed: u64) {
  lattice = Lattice.mixed(edge, edge * edge, seed)
  for sample, count in lattice.unlike_bonds() {
    expect count == lattice.crystal(sample).unlike_bonds()
  }
}

test "the samples all start differently" {
  lattice = Lattice.mixed(4, 32, 1)
  expect Set.of(List.filled_by(64, sample => lattice.crystal(sample).is_b)).size == 64
}

// 6,400 samples put B on a site 2,133 times, with a standard deviation of 38.
test "no site is favored at the start" {
  lattices = List.filled_by(100, seed => Lattice.mixed(3, 9, u64(seed)))
  plain.each_site(3, at => {
    expect (lattices.sum(lattice => lattice.site(at.x, at.y, at.z).count_ones()) - 2133).abs() < 170
  })
}

fn expect_replay_matches(edge: Edge, b_count: Int, chances: Chances, seed: u64, samples: [Sample]) {
  var lattice = Lattice.mixed(edge, b_count, seed)
  var crystals = samples.map(sample => lattice.crystal(sample))
  source = Choices.new(seed, edge)
  for sweep in 0..2 {
    lattice.sweep(chances, source, sweep)
    for i, sample in samples {
      replay.sweep(edit crystals[i], chances, source, sweep, sample)
      expect lattice.crystal(sample) == crystals[i]
    }
  }
}

test "any sample matches the plain version" (
  edge: SmallEdge,
  share: u8,
  uphill: [u32; 5],
  seed: u64,
  sample: Sample,
) {
  expect_replay_matches(edge, edge * edge * edge * Int(share) / 255, Chances { uphill }, seed, [
    sample,
  ])
}

test "all 64 samples match the plain version" {
  expect_replay_matches(4, 30, Chances.new(12, each(0, 300)), 7, List.filled_by(64, i => i))
}

test "a sample matches the plain version across several slabs" {
  edge = each(15, 16, 17, 25)
  expect_replay_matches(edge, edge * edge * edge / 2, Chances.new(12, 400), 7, [63])
}

test "sweeps that are made together match those made one at a time" {
  edge = each(15, 17)
  chances = Chances.new(12, 400)
  var together = Lattice.mixed(edge, 1500, 7), singly = Lattice.mixed(edge, 1500, 7)
  together.sweep(chances, Choices.new(7, edge), 5, count: 3)
  for sweep in 5..8 { singly.sweep(chances, Choices.new(7, edge), sweep) }
  expect together == singly
}

test "every sample keeps its number of each ingredient" (
  edge: SmallEdge,
  share: u8,
  schedule: [Kelvin; 3],
  seed: u64,
) {
  b_count = edge * edge * edge * Int(share) / 255
  var lattice = Lattice.mixed(edge, b_count, seed)
  for sweep, temperature in schedule {
    lattice.sweep(Chances.new(12, temperature), Choices.new(seed, edge), sweep)
    expect lattice.b_counts() == [b_count; 64]
  }
}

test "at zero temperature no sample's energy ever rises" (edge: SmallEdge, seed: u64) {
  var lattice = Lattice.mixed(edge, edge * edge * edge / 2, seed)
  at_start = lattice.unlike_bonds()
  for sweep in 0..6 {
    before = lattice.unlike_bonds()
    lattice.sweep(Chances.new(12, 0), Choices.new(seed, edge), sweep)
    for sample, count in lattice.unlike_bonds() { expect count <= before[sample] }
  }

  expect lattice.unlike_bonds().sum() < at_start.sum()
}

// Returns the mean energy of three B atoms among 64 sites, from every way to place them. Each has
// six unlike bonds, less two for each pair that are neighbors.
fn exact_mean_energy(bond_over_kt: F64) -> F64 {
  var total = 0.0, total_weight = 0.0
  for a in 0..64 {
    for b in 0..a {
      for c in 0..b {
        energy = F64(18 - 2 * [(a, b), (a, c), (b, c)].count(((i, j)) => are_neighbors(i, j)))
        weight = (-energy * bond_over_kt).exp()
        total += energy * weight
        total_weight += weight
      }
    }
  }

  total / total_weight
}

fn are_neighbors(i: Int, j: Int) -> Bool {
  [1, 4, 16].sum(unit => [0, 1, 2, 1][(i / unit - j / unit).floor_mod(4)]) == 1
}

// Over seeds, the mean varies by about 0.007. A temperature that was 5% out would move it by 0.066
// at 200 K.
test "the samples settle into Boltzmann's distribution" {
  temperature = each(200, 400)
  chances = Chances.new(12, Kelvin.units(1000 * temperature))
  var lattice = Lattice.mixed(4, 3, 1), total = 0
  for sweep in 0..2100 {
    lattice.sweep(chances, Choices.new(1, 4), sweep)
    if sweep >= 100 { total += lattice.unlike_bonds().sum() }
  }

  mean = F64(total) / F64(2000 * 64)
  expect (mean - exact_mean_energy(12.0 / (0.086_173 * F64(temperature)))).abs() < 0.02
}
