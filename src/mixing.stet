// Makes the random mix that each sample starts from.
part proofs/mixing

import parallel
import splitmix
import ./cube { sum_to }
import ./model
import ./samples
import ./physics { Edge, sample_count }
import ./planes { Plane }
import ./rows { Row, lanes, lanes_where, row }

const dealer_count = sample_count / lanes

// Gives each sample exactly `b_count` atoms of B, in a random arrangement of its own.
pub fn mixed_planes(edge: Edge, b_count: Int, seed: u64) -> List<Plane> {
  require 0 <= b_count <= edge * edge * edge
  claim samples.is_whole(result, edge)
  claim every sample in 0..64 {
    model.b_count(samples.crystal_of(result, edge, sample)) == b_count
  }

  var lattice = parallel.filled_by(edge, _ => Plane.new(edge))
  var dealers = List.filled_by(dealer_count, i => Dealer.new(i * lanes, edge, b_count, seed))

  proof all_start(dealers, lattice, edge, b_count)

  // A dealer has to take the sites in order. So they go through the planes in single file, with
  // dealer i on plane `rear + i`.
  for rear in 1 - dealer_count..edge {
    // What each sample has been dealt, and what its dealer has left, make up `b_count`.
    invariant are_dealing(dealers, lattice, edge, b_count, rear)

    spec (old_dealers, old_lattice) = (dealers, lattice)
    (from, to) = (max(rear, 0), min(rear + dealer_count, edge))
    deal_planes(edit dealers[from - rear..to - rear], edit lattice[from..to])
    proof all_move_on(old_dealers, dealers, old_lattice, lattice, edge, b_count, rear)
  }

  prove every sample in 0..64 {
    model.b_count(samples.crystal_of(lattice, edge, sample)) == b_count
  } by {
    prove dealers[sample / lanes].has_dealt(lattice, edge, b_count, edge, sample % lanes)
    samples.planes_hold_every_b(lattice, edge, sample)
  }

  lattice
}

fn deal_planes(edit dealers: [Dealer], edit planes: [Plane]) {
  require dealers.size == planes.size
  claim every i in 0..planes.size {
    (old dealers)[i].deals(dealers[i], (old planes)[i], planes[i])
  }

  parallel.each_index(planes.size, i => dealers[i].deal_plane(edit planes[i]))
}

type FirstSample = Int where 0 <= it <= sample_count - lanes

// Deals B to each site with a chance of b_left / sites_left. That makes every arrangement equally
// likely, and uses up the B exactly. It has one sample in each lane.
type Dealer { first_sample: FirstSample, positions: Row, sites_left: u32, b_left: Row }
  // There's always room for the B that's left, so none is left at the end.
  claim every k in 0..lanes { @b_left[k] <= @sites_left }

fn Dealer.new(first_sample: FirstSample, edge: Edge, b_count: Int, seed: u64) -> Dealer {
  proved require 0 <= b_count <= edge * edge * edge
  claim result.first_sample == first_sample, result.sites_left == edge * edge * edge
  claim every k in 0..lanes { result.b_left[k] == b_count }

  // Flipping the seed starts this far from the numbers that decide swaps.
  start = splitmix.mix(~seed)
  Dealer {
    first_sample,
    positions: row(k => start +% u64(first_sample + k) *% splitmix.increment),
    sites_left: u32(edge * edge * edge),
    b_left: [u64(b_count); lanes],
  }
}

fn Dealer.deal_plane(edit self, edit plane: Plane) {
  claim (old self).deals(self, old plane, plane)

  // Dealers are next to each other in memory, so each core works on a copy.
  var dealer = self
  for line in 0..plane.edge {
    invariant (old self).deals_lines(dealer, old plane, plane, line)

    spec (was, before) = (dealer, plane)
    plane.edit_line(line, (edit sites) => dealer.deal(edit sites))
    proof {
      (old self).deals_a_line(was, dealer, old plane, before, plane, line)
    }
  }

  self = dealer
}

simd fn Dealer.deal(edit self, edit sites: [u64]) {
  require sites.size <= @sites_left
  claim (old self).deals_sites(self, old sites, sites)

  first_sample = @first_sample
  sites_left = @sites_left
  var positions = @positions, b_left = @b_left
  for i in 0..sites.size {
    invariant every k in 0..lanes { b_left[k] <= sites_left - i }
    invariant every at in i..sites.size { sites[at] == (old sites)[at] }
    invariant @leaves_the_rest(old sites, sites)
    invariant every k in 0..lanes {
      not has_none(old sites, first_sample + k)
        or b_left[k] + b_among(sites, i, first_sample + k) == @b_left[k]
    }

    spec before = sites
    left = u64(sites_left - u32(i))
    drawn = row(k => below(splitmix.mix(positions[k]), left))
    sites[i] |= rows.shifted(lanes_where(k => drawn[k] < b_left[k]), first_sample)
    prove every k in 0..lanes {
      not has_none(old sites, first_sample + k)
        or b_among(sites, i + 1, first_sample + k)
          == b_among(before, i, first_sample + k) + Int(drawn[k] < b_left[k])
    } by {
      same_among(before, sites, i, first_sample + k)
    }

    b_left = row(k => if drawn[k] < b_left[k] { b_left[k] - 1 } else { b_left[k] })
    positions = row(k => positions[k] +% sample_count *% splitmix.increment)
  }

  @positions = positions
  @b_left = b_left
  @sites_left = sites_left - u32(sites.size)
}

// Scales a random word down to a number that's below the limit.
inline fn below(word: u64, limit: u64) -> u64 {
  proved require 0 < limit < 1 << 32
  claim result < limit

  ((word >> 32) * limit) >> 32
}
