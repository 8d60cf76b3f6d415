// Decides swaps for all 64 samples at once. A word holds one site, and its bit s is set if sample s
// has a B there.
import ./choices { Position, places }
import ./physics { Chances }
import ./rows { lanes, lanes_where, load }
import ./slopes

// A line of offers. Offer i is to swap `first[i]` with `second[i]`, each of which has five other
// neighbors.
pub data Offers { first: [u64], second: [u64], around_first: [[u64]; 5], around_second: [[u64]; 5] }

// The chances, by digit. `digits[place][steps - 1]` is all ones or all zeros.
pub type SlicedChances { digits: [[u64; 5]; places] }

pub fn SlicedChances.new(chances: Chances) -> SlicedChances {
  var digits = [[u64(0); 5]; places]
  for place in 0..places {
    for i, chance in chances.uphill {
      digits[place][i] = if (chance >> (places - 1 - place)) & 1 == 1 { u64.max_value() } else { 0 }
    }
  }

  SlicedChances { digits }
}

// Sets each word of `swaps` to the samples in which that offer is accepted and moves an atom.
//
// A random number is compared with its chance from the top digit down, and is settled at the first
// one that differs. Each digit settles half of those that are left, so about ten words do for all
// 512 numbers in a vector.
pub simd fn decide(offers: Offers, chances: SlicedChances, first: Position, edit swaps: [u64]) {
  require swaps.size % lanes == 0

  for at in 0..swaps.size by lanes {
    firsts = load(offers.first, at)
    seconds = load(offers.second, at)
    var a = [[u64(0); lanes]; 5], b = [[u64(0); lanes]; 5]
    for i in 0..5 {
      a[i] = load(offers.around_first[i], at)
      b[i] = load(offers.around_second[i], at)
    }

    var positions = [u64(0); lanes], steps = [[u64(0); lanes]; 5]
    var unsettled = [u64(0); lanes], accepted = [u64(0); lanes]
    for k in 0..lanes {
      slope = slopes.slope_of(
        firsts[k],
        [a[0][k], a[1][k], a[2][k], a[3][k], a[4][k]],
        [b[0][k], b[1][k], b[2][k], b[3][k], b[4][k]],
      )
      level = ~(slope.odd | slope.two_or_more)
      steps[0][k] = slope.odd & ~slope.two_or_more
      steps[1][k] = ~slope.odd & slope.two_or_more & ~slope.four_or_more
      steps[2][k] = slope.odd & slope.two_or_more & ~slope.four_or_more
      steps[3][k] = ~slope.odd & slope.four_or_more
      steps[4][k] = slope.odd & slope.four_or_more
      positions[k] = choices.skip_offers(first, at + k)

      // This is the verdict for a number that isn't below its chance. A level swap needs one digit.
      differ = firsts[k] ^ seconds[k]
      accepted[k] = differ & (slope.downhill | (level & ~choices.digits(positions[k], 0)))
      unsettled[k] = differ & ~level
    }

    // Asking whether any are left costs almost half as much as a digit, so they're taken in pairs.
    var place = 0
    while place + 2 <= places and lanes_where(k => unsettled[k] != 0) != 0 {
      for next in 0..2 {
        wanted = chances.digits[place + next]
        for k in 0..lanes {
          chance = (steps[0][k] & wanted[0])
            | (steps[1][k] & wanted[1])
            | (steps[2][k] & wanted[2])
            | (steps[3][k] & wanted[3])
            | (steps[4][k] & wanted[4])
          random = choices.digits(positions[k], place + next)
          accepted[k] ^= unsettled[k] & chance & ~random
          unsettled[k] &= ~(chance ^ random)
        }
      }

      place += 2
    }

    swaps[at..at + lanes].copy_from(accepted)
  }
}
