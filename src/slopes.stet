// The bitwise adders that find what a swap would do to the energy, in all 64 samples at once.
import ./rows { add_bits, majority }

// The samples in which a swap would lower the energy, and those in which it would change it, up or
// down, by an odd number of steps, by two or more, and by four or more. The most is five.
pub data Slope { downhill: u64, odd: u64, two_or_more: u64, four_or_more: u64 }

// Adds up the ten bonds around a pair of sites. The answer only means anything for the samples in
// which the second site differs from the first.
//
// It counts the bonds that would be like if the first site held A. With B there, the same ones are
// unlike, so the first site is only needed to tell up from down.
pub inline fn slope_of(first: u64, around_first: [u64; 5], around_second: [u64; 5]) -> Slope {
  claim every sample in 0..64 {
    describes(result, sample, steps_up(first, around_first, around_second, sample))
  } by bits

  (partial_a, twos_a) = add_bits(around_first[0], around_first[1], around_first[2])
  (ones_a, twos_b) = add_bits(partial_a, around_first[3], around_first[4])
  (partial_b, twos_c) = add_bits(around_second[0], around_second[1], around_second[2])
  (ones_b, twos_d) = add_bits(partial_b, around_second[3], around_second[4])

  // The count is ~ones_a + ones_b + 2 * (~twos_a + ~twos_b + twos_c + twos_d). Three of those twos
  // tell whether it leans below five or above. The ones' carry is rounded the same way, which
  // makes the two sides mirror each other.
  twos_e = twos_a ^ twos_b ^ twos_c
  leans_low = majority(twos_a, twos_b, ~twos_c)
  (twos, fours) = add_bits(twos_e, twos_d, ~majority(ones_a, leans_low, ~ones_b))

  odd = ones_a ^ ones_b
  two_or_more = fours ^ leans_low
  Slope {
    downhill: ~(majority(twos, fours, ~leans_low) ^ first) & (odd | two_or_more),
    odd,
    two_or_more,
    four_or_more: two_or_more & (twos ^ leans_low),
  }
}

// A swap would turn the ten bonds' unlike ones into like ones, and the rest into unlike ones. A
// step is two more unlike bonds.
pub spec fn steps_up(
  first: u64,
  around_first: [u64; 5],
  around_second: [u64; 5],
  sample: Int,
) -> Int {
  claim -5 <= result <= 5

  5 - unlike_count(first, around_first, sample) - unlike_count(~first, around_second, sample)
}

pub spec fn unlike_count(site: u64, around: [u64; 5], sample: Int) -> Int {
  Int(has_bit(around[0], sample) != has_bit(site, sample))
    + Int(has_bit(around[1], sample) != has_bit(site, sample))
    + Int(has_bit(around[2], sample) != has_bit(site, sample))
    + Int(has_bit(around[3], sample) != has_bit(site, sample))
    + Int(has_bit(around[4], sample) != has_bit(site, sample))
}

pub spec fn describes(slope: Slope, sample: Int, steps: Int) -> Bool {
  has_bit(slope.downhill, sample) == (steps < 0)
    and has_bit(slope.odd, sample) == (steps.abs() is 1 | 3 | 5)
    and has_bit(slope.two_or_more, sample) == (steps.abs() >= 2)
    and has_bit(slope.four_or_more, sample) == (steps.abs() >= 4)
}
