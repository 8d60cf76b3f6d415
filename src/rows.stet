// A row is a few words that a `simd fn` keeps in one vector.

pub const lanes = 8
pub type Row = [u64; lanes]

pub inline fn row(word: fn(Int) -> u64) -> Row {
  var words = [u64(0); lanes]
  for k in 0..lanes { words[k] = word(k) }
  words
}

pub inline fn load(words: [u64], at: Int) -> Row {
  claim every k in 0..lanes { 0 <= at + k < words.size and result[k] == words[at + k] }

  part = words[at..at + lanes]
  row(k => part[k])
}

pub inline fn store(edit words: [u64], at: Int, value: Row) {
  words[at..at + lanes].copy_from(value)
}

// Returns a mask with a bit for each lane that passes the test.
pub inline fn lanes_where(test: fn(Int) -> Bool) -> u64 {
  claim every k in 0..64 { has_bit(result, k) == (k < lanes and test(k)) }

  var mask: u64 = 0
  for k in 0..lanes {
    mask |= if test(k) { u64(1) << k } else { 0 }
  }

  mask
}

// Moves a mask of lanes up, to start at bit `at`.
pub inline fn shifted(mask: u64, at: Int) -> u64 {
  require 0 <= at <= 64 - lanes
  claim every i in 0..64 { has_bit(result, i) == has_bit(mask, i - at) }

  mask << at
}

// A full adder, which returns the sum and the carry.
pub inline fn add_bits(a: u64, b: u64, c: u64) -> (u64, u64) { (a ^ b ^ c, majority(a, b, c)) }

pub inline fn majority(a: u64, b: u64, c: u64) -> u64 { (a & b) | (c & (a | b)) }

// The word whose lowest `count` bits are set if they pass the test.
pub spec fn word_where(count: Int, test: fn(Int) -> Bool) -> u64 {
  require 0 <= count <= 64
  claim every bit in 0..64 { has_bit(result, bit) == (bit < count and test(bit)) }

  if count == 0 { return 0 }
  word_where(count - 1, test) | (if test(count - 1) { u64(1) <<% (count - 1) } else { 0 })
}

pub proof fn same_bits(a: u64, b: u64) {
  require every bit in 0..64 { has_bit(a, bit) == has_bit(b, bit) }
  claim a == b
}
