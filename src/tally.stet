// Counts the set bits of many words, separately for each of the 64 samples.
part proofs/tally

import ./cube { sum_to }
import ./physics { Edge, sample_count }
import ./rows { Row, add_bits, lanes, row }

// A number for each sample.
pub type Counts = [Int; sample_count]

// A lane gets an eighth of the sites, and at most 3 from each. The digits are enough for that in a
// line of 1024, and in a square of 1024 lines.
const most_in_line = 3 * 1024 / lanes
const line_digits = 9
const square_digits = 19

// A binary counter for each sample and lane. `digits[i]` has those that are worth 2^i.
type Tally<size> { digits: [Row; size], most: ProofOnly<Int> }
  claim 0 <= @most < 1 << 32,
    every sample in 0..64 {
      every k in 0..lanes { value(@digits, size, k, sample) <= @most }
    }

spec fn Tally.total<size>(self, sample: Int) -> Int {
  sum_to(lanes, k => value(@digits, size, k, sample))
}

inline fn Tally.new<size>() -> Tally<size> {
  claim result.most == 0, every sample in 0..64 { result.total(sample) == 0 }

  digits = [[u64(0); lanes]; size]

  Tally { digits, most: proof_only(0) }
}

// A row of numbers from 0 to 3. The lanes from `count` on are left out.
inline fn of_row(ones: Row, twos: Row, count: Int) -> Tally<2> {
  claim result.most == 3,
    every sample in 0..64 {
      result.total(sample) == sum_to(min(count, lanes), k => number_in(ones, twos, k, sample))
    }

  is_site = row(k => if k < count { u64.max_value() } else { 0 })
  digits = [row(k => ones[k] & is_site[k]), row(k => twos[k] & is_site[k])]
  prove every sample in 0..64 {
    every k in 0..lanes {
      value(digits, 2, k, sample) == if k < count { number_in(ones, twos, k, sample) } else { 0 }
    }
  }

  prove every sample in 0..64 {
    sum_to(lanes, k => value(digits, 2, k, sample))
      == sum_to(min(count, lanes), k => number_in(ones, twos, k, sample))
  } by {
    cube.cut_short(
      lanes,
      k => value(digits, 2, k, sample),
      k => number_in(ones, twos, k, sample),
      count,
    )
  }

  Tally { digits, most: proof_only(3) }
}

pub spec fn number_in(ones: Row, twos: Row, k: Int, sample: Int) -> Int {
  Int(has_bit(ones.get(k) else 0, sample)) + 2 * Int(has_bit(twos.get(k) else 0, sample))
}

// Adds three rows of bits, and returns the ones and the twos.
pub inline fn add_rows(a: Row, b: Row, c: Row) -> (Row, Row) {
  claim every sample in 0..64 {
    every k in 0..lanes {
      number_in(result.0, result.1, k, sample)
        == Int(has_bit(a[k], sample)) + Int(has_bit(b[k], sample)) + Int(has_bit(c[k], sample))
    }
  }

  var ones = a, twos = c
  add_row(edit ones, b, edit twos)
  prove every sample in 0..64 {
    every k in 0..lanes {
      number_in(ones, twos, k, sample)
        == Int(has_bit(a[k], sample)) + Int(has_bit(b[k], sample)) + Int(has_bit(c[k], sample))
    }
  } by {
    full_adder(a[k], b[k], c[k], 0, sample)
  }

  (ones, twos)
}

// Each caller has to prove that nothing is carried out of the top digit.
inline fn Tally.add<size, short>(edit self, more: Tally<short>) {
  proved require short <= size < 32, @most + more.most < 1 << size
  claim @most == old @most + more.most
  claim every sample in 0..64 {
    @total(sample) == (old self).total(sample) + more.total(sample)
  }

  add_digits(edit @digits, more.digits)
  @most = proof_only(@most + more.most)
}

inline fn add_digits<long, short>(edit total: [Row; long], more: [Row; short]) {
  proved require short <= long
  claim every sample in 0..64 {
    every k in 0..lanes {
      sum = value(old total, long, k, sample) + value(more, short, k, sample)
      sum >= 1 << long or value(total, long, k, sample) == sum
    }
  }

  var carry = [u64(0); lanes]
  for i in 0..short {
    // The digits so far, with the carry, are the sum of the two numbers' digits so far.
    invariant has_added(old total, more, total, carry, i)

    spec (before, carried) = (total, carry)
    add_row(edit total[i], more[i], edit carry)
    proof adds_a_digit(old total, more, before, total, carried, carry, i)
  }

  for i in short..long {
    spec (before, carried) = (total, carry)
    add_row(edit total[i], [0; lanes], edit carry)
    proof adds_a_digit(old total, more, before, total, carried, carry, i)
  }

  proof adding_ends(old total, more, total, carry)
}

inline fn add_row(edit total: Row, more: Row, edit carry: Row) {
  claim every k in 0..lanes {
    (total[k], carry[k]) == add_bits((old total)[k], more[k], (old carry)[k])
  }

  for k in 0..lanes { (total[k], carry[k]) = add_bits(total[k], more[k], carry[k]) }
}

simd fn Tally.counts<size>(self) -> Counts {
  proved require size < 32
  claim every sample in 0..64 { result[sample] == @total(sample) }

  spec digits = @digits
  var counts = [0; sample_count]
  for k in 0..lanes {
    invariant every sample in 0..64 {
      counts[sample] == sum_to(k, lane => value(digits, size, lane, sample))
    }

    spec before = counts
    for i in 0..size {
      invariant every sample in 0..64 {
        counts[sample] == before[sample] + value(digits, i, k, sample)
      }

      word = @digits[i][k]
      if word != 0 { add_word(edit counts, word, 1 << i) }
    }
  }

  counts
}

// Adds `worth` to the count of each sample whose bit is set.
inline fn add_word(edit counts: Counts, word: u64, worth: Int) {
  claim every sample in 0..64 {
    counts[sample] == (old counts)[sample] + if has_bit(word, sample) { worth } else { 0 }
  }

  for sample in 0..sample_count {
    counts[sample] += if (word >> sample) & 1 == 1 { worth } else { 0 }
  }
}

// A square of sites, each of which has a number from 0 to 3 in every sample.
pub trait Square {
  edge(self) -> Edge
  spec number(self, line: Int, at: Int, sample: Int) -> Int

  // Returns the ones and the twos of a row of those numbers. Lanes past the line's end are ignored.
  numbers(self, line: Int, at: Int) -> (Row, Row)
}

// Adds up each sample's numbers.
pub inline fn of_square<S: Square>(square: S) -> Counts {
  claim every sample in 0..64 {
    result[sample] == sum_to(square.edge(), line => line_sum(square, line, sample))
  }

  var total = Tally<square_digits>.new()
  for line in 0..square.edge() {
    // 1024 lines of this fit in `square_digits`.
    invariant total.most <= most_in_line * line

    total.add(of_line(square, line))
  }

  total.counts()
}

inline fn of_line<S: Square>(square: S, line: Int) -> Tally<line_digits> {
  claim result.most <= most_in_line,
    every sample in 0..64 { result.total(sample) == line_sum(square, line, sample) }

  edge = square.edge()
  var total = Tally<line_digits>.new(), at = 0
  while at < edge {
    // A lane gains at most 3 from each row.
    invariant total.most * lanes == 3 * at

    (ones, twos) = square.numbers(line, at)
    total.add(of_row(ones, twos, edge - at))
    prove every sample in 0..64 {
      total.total(sample) == sum_to(min(at + lanes, edge), i => square.number(line, i, sample))
    } by {
      cube.carries_on(
        i => square.number(line, i, sample),
        at,
        min(edge - at, lanes),
        k => number_in(ones, twos, k, sample),
      )
    }

    at += lanes
  }

  total
}

spec fn line_sum<S: Square>(square: S, line: Int, sample: Int) -> Int {
  sum_to(square.edge(), at => square.number(line, at, sample))
}

// Counts each sample's set bits in a square of words, where `word(x, y)` is at x on line y.
//
// This repeats the loops of `of_square`, since a Square can't hold a closure. Nor can `of_square`
// take one and keep its proof, which needs a `number` that's known at every site and can't panic.
pub simd fn of_words(edge: Edge, word: fn(Int, Int) -> u64) -> Counts {
  var total = Tally<square_digits>.new()
  for y in 0..edge {
    // 1024 lines of this fit in `square_digits`.
    invariant total.most <= most_in_line * y

    total.add(of_line_of_words(edge, x => word(x, y)))
  }

  total.counts()
}

inline fn of_line_of_words(edge: Edge, word: fn(Int) -> u64) -> Tally<line_digits> {
  claim result.most <= most_in_line

  var total = Tally<line_digits>.new(), x = 0
  while x < edge {
    // A lane gains only 1 from each row, but `of_row` allows it 3.
    invariant total.most * lanes == 3 * x, x % lanes == 0, x < edge + lanes

    ones = row(k => if x + k < edge { word(x + k) } else { 0 })
    total.add(of_row(ones, [0; lanes], edge - x))
    x += lanes
  }

  total
}

// Adds up the counts that cores have made of separate parts.
pub fn add_up(parts: [Counts]) -> Counts {
  claim every sample in 0..64 { result[sample] == sum_of(parts, parts.size, sample) }

  var counts = [0; sample_count]
  for part in parts { add_counts(edit counts, part) }

  counts
}

fn add_counts(edit counts: Counts, more: Counts) {
  claim every sample in 0..64 { counts[sample] == (old counts)[sample] + more[sample] }

  for sample in 0..sample_count { counts[sample] += more[sample] }
}

pub spec fn sum_of(parts: [Counts], count: Int, sample: Int) -> Int {
  sum_to(count, i => part_of(parts, i, sample))
}

pub spec fn part_of(parts: [Counts], i: Int, sample: Int) -> Int {
  if parts.get(i) is some(counts) { counts.get(sample) else 0 } else { 0 }
}
