// Why carrying a row at a time adds up every sample's numbers.
part of tally

spec fn word_in(digits: [Row], i: Int, k: Int) -> u64 {
  if digits.get(i) is some(words) { words.get(k) else 0 } else { 0 }
}

spec fn worth(word: u64, i: Int, sample: Int) -> Int {
  if i >= 0 and has_bit(word, sample) { 1 << i } else { 0 }
}

// The number in one counter's lowest `count` digits.
spec fn value(digits: [Row], count: Int, k: Int, sample: Int) -> Int {
  claim result >= 0

  if count <= 0 {
    0
  } else {
    value(digits, count - 1, k, sample) + worth(word_in(digits, count - 1, k), count - 1, sample)
  }
}

proof fn same_digits(a: [Row], b: [Row], count: Int, k: Int, sample: Int) {
  require every i in 0..count { word_in(a, i, k) == word_in(b, i, k) }
  claim value(a, count, k, sample) == value(b, count, k, sample)

  if count > 0 { same_digits(a, b, count - 1, k, sample) }
}

proof fn no_more_digits(digits: [Row], count: Int, k: Int, sample: Int) {
  require count >= digits.size
  claim value(digits, count, k, sample) == value(digits, digits.size, k, sample)

  if count > digits.size { no_more_digits(digits, count - 1, k, sample) }
}

// Whether the lowest `count` digits have been added, and the others not yet touched.
spec fn has_added(start: [Row], more: [Row], total: [Row], carry: Row, count: Int) -> Bool {
  opaque
  total.size == start.size
    and (every i in max(count, 0)..start.size { total[i] == start[i] })
    and every sample in 0..64 {
      every k in 0..lanes {
        value(total, count, k, sample) + worth(carry[k], count, sample)
          == value(start, count, k, sample) + value(more, count, k, sample)
      }
    }
}

proof fn full_adder(a: u64, b: u64, c: u64, i: Int, sample: Int) {
  spec (sum, carry) = (add_bits(a, b, c).0, add_bits(a, b, c).1)

  require i >= 0

  claim worth(sum, i, sample) + worth(carry, i + 1, sample)
    == worth(a, i, sample) + worth(b, i, sample) + worth(c, i, sample)
}

proof fn adds_a_digit(
  start: [Row],
  more: [Row],
  before: [Row],
  after: [Row],
  carried: Row,
  carry: Row,
  i: Int,
) {
  require 0 <= i < start.size,
    has_added(start, more, before, carried, i),
    after.size == start.size,
    before.size == start.size
  require every other in 0..start.size { other == i or after[other] == before[other] }
  require every k in 0..lanes {
    (after[i][k], carry[k]) == add_bits(before[i][k], word_in(more, i, k), carried[k])
  }

  claim has_added(start, more, after, carry, i + 1)

  prove every sample in 0..64 {
    every k in 0..lanes {
      value(after, i + 1, k, sample) + worth(carry[k], i + 1, sample)
        == value(start, i + 1, k, sample) + value(more, i + 1, k, sample)
    }
  } by {
    same_digits(before, after, i, k, sample)
    full_adder(before[i][k], word_in(more, i, k), carried[k], i, sample)
  }
}

proof fn adding_ends(start: [Row], more: [Row], total: [Row], carry: Row) {
  spec long = start.size

  require more.size <= long, has_added(start, more, total, carry, long)

  claim every sample in 0..64 {
    every k in 0..lanes {
      sum = value(start, long, k, sample) + value(more, more.size, k, sample)
      sum >= 1 << long or value(total, long, k, sample) == sum
    }
  } by {
    no_more_digits(more, long, k, sample)
  }
}
