// Makes the random mix that each sample starts from.
import parallel
import splitmix
import ./physics { Edge, sample_count }
import ./planes { Plane }
import ./rows { Row, lanes, lanes_where, row }

const dealer_count = sample_count / lanes

// Gives each sample exactly `b_count` atoms of B, in a random arrangement of its own.
pub fn mixed_planes(edge: Edge, b_count: Int, seed: u64) -> List<Plane> {
  require 0 <= b_count <= edge * edge * edge

  var lattice = parallel.filled_by(edge, _ => Plane.new(edge))
  var dealers = List.filled_by(dealer_count, i => Dealer.new(i * lanes, edge, b_count, seed))

  // A dealer has to take the sites in order. So they go through the planes in single file, with
  // dealer i on plane `rear + i`.
  for rear in 1 - dealer_count..edge {
    (from, to) = (max(rear, 0), min(rear + dealer_count, edge))
    edit reached = lattice[from..to]
    edit working = dealers[from - rear..to - rear]
    parallel.each_index(to - from, i => working[i].deal_plane(edit reached[i]))
  }

  lattice
}

type FirstSample = Int where 0 <= it <= sample_count - lanes

// Deals B to each site with a chance of b_left / sites_left. That makes every arrangement equally
// likely, and uses up the B exactly. It has one sample in each lane.
type Dealer { first_sample: FirstSample, positions: Row, sites_left: u32, b_left: Row }

fn Dealer.new(first_sample: FirstSample, edge: Edge, b_count: Int, seed: u64) -> Dealer {
  // Flipping the seed starts this far from the numbers that decide swaps.
  start = splitmix.mix(~seed)
  Dealer {
    first_sample,
    positions: row(k => start +% u64(first_sample + k) *% splitmix.increment),
    sites_left: u32(edge * edge * edge),
    b_left: [u64(b_count); lanes],
  }
}

fn Dealer.deal_plane(edit self, edit plane: Plane) {
  // Dealers are next to each other in memory, so each core works on a copy.
  var dealer = self
  plane.edit_lines((edit sites) => dealer.deal(edit sites))
  self = dealer
}

simd fn Dealer.deal(edit self, edit sites: [u64]) {
  require sites.size <= @sites_left

  first_sample = @first_sample
  sites_left = @sites_left
  var positions = @positions, b_left = @b_left
  for i in 0..sites.size {
    left = u64(sites_left - u32(i))
    drawn = row(k => ((splitmix.mix(positions[k]) >> 32) * left) >> 32)
    sites[i] |= lanes_where(k => drawn[k] < b_left[k]) << first_sample
    for k in 0..lanes {
      b_left[k] = if drawn[k] < b_left[k] { b_left[k] - 1 } else { b_left[k] }
      positions[k] = positions[k] +% sample_count *% splitmix.increment
    }
  }

  @positions = positions
  @b_left = b_left
  @sites_left = sites_left - u32(sites.size)
}
