// Decides swaps for all 64 samples at once. A word holds one site, and its bit s is set if sample s
// has a B there.
import ./choices { Position, places }
import ./physics { Chances }

// How many offers are decided side by side, in one vector.
pub const lanes = 8

// A line of offers. Offer i is to swap `first[i]` with `second[i]`, each of which has five other
// neighbors.
pub data Offers { first: [u64], second: [u64], around_first: [[u64]; 5], around_second: [[u64]; 5] }

// The chances, by digit. `digits[place][steps - 1]` is all ones or all zeros.
pub type SlicedChances { digits: [[u64; 5]; places] }

pub fn SlicedChances.new(chances: Chances) -> SlicedChances {
  var digits = [[u64(0); 5]; places]
  for place in 0..places {
    for i, chance in chances.uphill {
      digits[place][i] = if (chance >> (places - 1 - place)) & 1 == 1 { u64.max_value() } else { 0 }
    }
  }

  SlicedChances { digits }
}

// Sets each word of `swaps` to the samples in which that offer is accepted and moves an atom.
//
// A random number is compared with its chance from the top digit down, and is settled at the first
// one that differs. Each digit settles half of those that are left, so about ten words do for all
// 512 numbers in a vector.
pub simd fn decide(offers: Offers, chances: SlicedChances, first: Position, edit swaps: [u64]) {
  require swaps.size % lanes == 0

  for at in 0..swaps.size by lanes {
    firsts = load(offers.first, at)
    seconds = load(offers.second, at)
    var bonds = [[u64(0); lanes]; 10]
    for i in 0..5 {
      around_first = load(offers.around_first[i], at)
      around_second = load(offers.around_second[i], at)
      for k in 0..lanes {
        bonds[i][k] = firsts[k] ^ around_first[k]
        bonds[5 + i][k] = seconds[k] ^ around_second[k]
      }
    }

    var positions = [u64(0); lanes], steps = [[u64(0); lanes]; 5]
    var unsettled = [u64(0); lanes], accepted = [u64(0); lanes]
    for k in 0..lanes {
      slope = slope_of([
        bonds[0][k],
        bonds[1][k],
        bonds[2][k],
        bonds[3][k],
        bonds[4][k],
        bonds[5][k],
        bonds[6][k],
        bonds[7][k],
        bonds[8][k],
        bonds[9][k],
      ])
      for i in 0..5 { steps[i][k] = slope.steps[i] }
      positions[k] = choices.skip_offers(first, at + k)

      // This is the verdict for a number that isn't below its chance. A level swap needs one digit.
      differ = firsts[k] ^ seconds[k]
      accepted[k] = differ & (slope.downhill | (slope.level & ~choices.digits(positions[k], 0)))
      unsettled[k] = differ & ~slope.level
    }

    // Asking whether any are left costs almost half as much as a digit, so they're taken in pairs.
    var place = 0
    while place + 2 <= places and has_any(unsettled) {
      for next in 0..2 {
        wanted = chances.digits[place + next]
        for k in 0..lanes {
          chance = (steps[0][k] & wanted[0])
            | (steps[1][k] & wanted[1])
            | (steps[2][k] & wanted[2])
            | (steps[3][k] & wanted[3])
            | (steps[4][k] & wanted[4])
          random = choices.digits(positions[k], place + next)
          accepted[k] ^= unsettled[k] & chance & ~random
          unsettled[k] &= ~(chance ^ random)
        }
      }

      place += 2
    }

    swaps[at..at + lanes].copy_from(accepted)
  }
}

// The samples in which a swap would lower the energy, would leave it level, or would change it by
// each of 1 to 5 steps, whether up or down.
data Slope { downhill: u64, level: u64, steps: [u64; 5] }

// Adds up the unlike bonds around a pair of sites. A swap turns n of them into 10 - n.
inline fn slope_of(unlike: [u64; 10]) -> Slope {
  claim every sample in 0..64 { describes(result, sample, unlike_count(unlike, sample)) } by bits

  (ones_a, twos_a) = add_bits(unlike[0], unlike[1], unlike[2])
  (ones_b, twos_b) = add_bits(unlike[3], unlike[4], unlike[5])
  (ones_c, twos_c) = add_bits(unlike[6], unlike[7], unlike[8])
  (ones_d, twos_d) = add_bits(ones_a, ones_b, ones_c)
  (ones, twos_e) = add_bits(ones_d, unlike[9], 0)
  (twos_f, fours_a) = add_bits(twos_a, twos_b, twos_c)
  (twos, fours_b) = add_bits(twos_d, twos_e, twos_f)
  (fours, eights) = add_bits(fours_a, fours_b, 0)

  Slope {
    downhill: eights | (fours & twos),  // 6 to 10
    level: fours & ~twos & ones,        // 5
    steps: [
      fours & ~ones,                      // 4 or 6
      twos & ones,                        // 3 or 7
      ~fours & ~ones & (twos ^ eights),   // 2 or 8
      ~fours & ~twos & ones,              // 1 or 9
      ~fours & ~ones & ~(twos ^ eights),  // 0 or 10
    ],
  }
}

spec fn unlike_count(unlike: [u64; 10], sample: Int) -> Int {
  Int(has_bit(unlike[0], sample))
    + Int(has_bit(unlike[1], sample))
    + Int(has_bit(unlike[2], sample))
    + Int(has_bit(unlike[3], sample))
    + Int(has_bit(unlike[4], sample))
    + Int(has_bit(unlike[5], sample))
    + Int(has_bit(unlike[6], sample))
    + Int(has_bit(unlike[7], sample))
    + Int(has_bit(unlike[8], sample))
    + Int(has_bit(unlike[9], sample))
}

// Whether the slope is right for a sample in which a swap would turn `before` unlike bonds into
// 10 - before.
spec fn describes(slope: Slope, sample: Int, before: Int) -> Bool {
  added = (10 - before) - before
  has_bit(slope.downhill, sample) == (added < 0)
    and has_bit(slope.level, sample) == (added == 0)
    and every i in 0..5 {
      has_bit(slope.steps[i], sample) == (added.abs() == 2 * (i + 1))
    }
}

// A full adder, which returns the sum and the carry.
inline fn add_bits(a: u64, b: u64, c: u64) -> (u64, u64) { (a ^ b ^ c, (a & b) | (c & (a ^ b))) }

inline fn load(words: [u64], at: Size) -> [u64; lanes] {
  part = words[at..at + lanes]
  var row = [u64(0); lanes]
  for k in 0..lanes { row[k] = part[k] }
  row
}

inline fn has_any(row: [u64; lanes]) -> Bool {
  var all: u64 = 0
  for k in 0..lanes { all |= row[k] }
  all != 0
}
