// A row is a few words that a `simd fn` keeps in one vector.

pub const lanes = 8
pub type Row = [u64; lanes]

pub inline fn row(word: fn(Int) -> u64) -> Row {
  var words = [u64(0); lanes]
  for k in 0..lanes { words[k] = word(k) }
  words
}

pub inline fn load(words: [u64], at: Int) -> Row {
  part = words[at..at + lanes]
  row(k => part[k])
}

pub inline fn store(edit words: [u64], at: Int, value: Row) {
  words[at..at + lanes].copy_from(value)
}

// Returns a mask with a bit for each lane that passes the test.
pub inline fn lanes_where(test: fn(Int) -> Bool) -> u64 {
  var mask: u64 = 0
  for k in 0..lanes {
    mask |= if test(k) { u64(1) << k } else { 0 }
  }

  mask
}

// A full adder, which returns the sum and the carry.
pub inline fn add_bits(a: u64, b: u64, c: u64) -> (u64, u64) { (a ^ b ^ c, majority(a, b, c)) }

pub inline fn majority(a: u64, b: u64, c: u64) -> u64 { (a & b) | (c & (a | b)) }
