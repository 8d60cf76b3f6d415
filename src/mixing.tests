// The plain version, which deals to one sample of one site at a time.
fn plain_sites(edge: Edge, b_count: Int, seed: u64) -> List<u64> {
  count = edge * edge * edge
  var position = splitmix.mix(~seed), b_left = [b_count; 64], sites = List.filled(count, u64(0))
  for i in 0..count {
    for sample in 0..64 {
      if (Int(splitmix.mix(position) >> 32) * (count - i)) >> 32 < b_left[sample] {
        b_left[sample] -= 1
        sites[i] |= u64(1) << sample
      }

      position = position +% splitmix.increment
    }
  }

  sites
}

type SmallEdge = Int where 3 <= it <= 12

test "the mix is the plain version's" (edge: SmallEdge, share: u8, seed: u64) {
  b_count = edge * edge * edge * Int(share) / 255
  var sites = List<u64>()
  for plane in mixed_planes(edge, b_count, seed) {
    for line in 0..edge { sites.extend(plane.line(line)) }
  }

  expect sites == plain_sites(edge, b_count, seed)
}
