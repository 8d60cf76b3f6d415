import ./plain

test "a grid has the lattice's sites" (seed: u64) {
  crystal = Lattice.mixed(5, 60, seed)
  atoms = Grid.of(crystal)
  plain.each_site(5, site => {
    expect atoms.at(site.x, site.y, site.z) == crystal.site(site.x, site.y, site.z)
  })
}

test "each sample's sites are counted, whether or not the lines fill whole rows" {
  edge = each(3, 8, 9, 17)
  atoms = Grid.of(Lattice.mixed(edge, edge * edge * edge / 2, 1))
  counts = count(edge, (x, y, z) => atoms.at(x, y, z) & atoms.at(y, z, x))
  for sample in [0, 31, 63] {
    var expected = 0
    plain.each_site(edge, site => {
      both = atoms.at(site.x, site.y, site.z) & atoms.at(site.y, site.z, site.x)
      expected += Int((both >> sample) & 1)
    })

    expect counts[sample] == expected
  }
}
