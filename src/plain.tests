import random

const frozen = Chances { uphill: [0; 5] }

fn crystal_with(edge: Edge, b_sites: [Site]) -> Crystal {
  var is_b = List<Bool>()
  each_site(edge, site => is_b.push(b_sites.has(site)))
  Crystal { edge, is_b }
}

fn on_x_axis(xs: [Coordinate]) -> Crystal { crystal_with(5, xs.map(x => Site { x, y: 0, z: 0 })) }

test "a lone atom has six unlike bonds, and a pair has ten, even across a face" {
  expect on_x_axis([2]).unlike_bonds() == 6
  expect on_x_axis([1, 2]).unlike_bonds() == 10
  expect on_x_axis([0, 4]).unlike_bonds() == 10
}

test "a pair comes apart only if its number is below the chance" {
  chances = Chances { uphill: [100, 0, 0, 0, 0] }
  var crystal = on_x_axis([3, 4])
  crystal.offer_swap(Site { x: 4, y: 0, z: 0 }, :x, chances, () => 100)
  expect crystal == on_x_axis([3, 4])
  crystal.offer_swap(Site { x: 4, y: 0, z: 0 }, :x, chances, () => 99)
  expect crystal == on_x_axis([3, 0])
}

test "at zero temperature no swap raises the energy" (seed: u32) {
  var rng = random.new(seed)
  var crystal = Crystal { edge: 3, is_b: List.filled_by(27, _ => rng.chance(0.5)) }
  each_site(3, site => {
    for axis in Axis.all {
      before = crystal.unlike_bonds()
      crystal.offer_swap(site, axis, frozen, () => u32.wrap(rng.next()))
      expect crystal.unlike_bonds() <= before
    }
  })
}

test "sweeping at zero temperature gathers atoms that were apart" {
  var crystal = on_x_axis([0, 2]), random_state: u64 = 1
  for _ in 0..200 { crystal.sweep(frozen, edit random_state) }
  expect crystal.b_count() == 2 and crystal.unlike_bonds() == 10
}
