type SmallEdge = Int where 3 <= it <= 10

test "every sample starts with the number of B that was asked for" (
  edge: SmallEdge,
  share: u8,
  seed: u64,
  sample: Sample,
) {
  b_count = edge * edge * edge * Int(share) / 255
  lattice = Lattice.mixed(edge, b_count, seed)
  expect lattice.b_counts() == [b_count; 64]
  expect lattice.crystal(sample).b_count() == b_count
}

test "the unlike bonds are those that the plain version counts" (edge: SmallEdge, seed: u64) {
  lattice = Lattice.mixed(edge, edge * edge, seed)
  for sample, count in lattice.unlike_bonds() {
    expect count == lattice.crystal(sample).unlike_bonds()
  }
}

test "the samples all start differently" {
  lattice = Lattice.mixed(4, 32, 1)
  expect Set.of(List.filled_by(64, sample => lattice.crystal(sample).is_b)).size == 64
}

// 6,400 samples put B on a site 2,133 times, with a standard deviation of 38.
test "no site is favored at the start" {
  lattices = List.filled_by(100, seed => Lattice.mixed(3, 9, u64(seed)))
  plain.each_site(3, at => {
    expect (lattices.sum(lattice => lattice.site(at.x, at.y, at.z).count_ones()) - 2133).abs() < 170
  })
}
