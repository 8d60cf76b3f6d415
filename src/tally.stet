// Counts the set bits of many words, separately for each of the 64 samples.
import ./physics { sample_count }
import ./rows { Row, add_bits, lanes, row }

// A number for each sample.
pub type Counts = [Int; sample_count]

// A lane gets an eighth of the words, and at most 3 from each. These are enough digits for that in
// a line of 1024, and in a plane of 1024 lines.
const line_digits = 9
const plane_digits = 19

// A binary counter for each sample and lane. `digits[i]` has those that are worth 2^i.
pub type Tally { digits: [Row; plane_digits] }

pub fn Tally.new() -> Tally { Tally { digits: [[0; lanes]; plane_digits] } }

// Adds up a line of numbers from 0 to 3. `numbers` gives the ones and twos of the row at a
// position, and any lanes that are past the end are ignored.
pub inline fn Tally.add_line(edit self, size: Int, numbers: fn(Int) -> (Row, Row)) {
  require size <= 1024

  var line = [[u64(0); lanes]; line_digits]
  for at in 0..size by lanes {
    (ones, twos) = numbers(at)
    is_site = row(k => if at + k < size { u64.max_value() } else { 0 })
    add(edit line, [row(k => ones[k] & is_site[k]), row(k => twos[k] & is_site[k])])
  }

  add(edit @digits, line)
}

inline fn add<long, short>(edit total: [Row; long], more: [Row; short]) {
  var carry = [u64(0); lanes]
  for i in 0..short {
    for k in 0..lanes {
      (total[i][k], carry[k]) = add_bits(total[i][k], more[i][k], carry[k])
    }
  }

  for i in short..long {
    for k in 0..lanes { (total[i][k], carry[k]) = add_bits(total[i][k], 0, carry[k]) }
  }
}

pub simd fn Tally.counts(self) -> Counts {
  var counts = [0; sample_count]
  for words in reverse @digits {
    for sample in 0..sample_count { counts[sample] *= 2 }
    for word in words {
      if word == 0 { continue }
      for sample in 0..sample_count { counts[sample] += Int((word >> sample) & 1) }
    }
  }

  counts
}
