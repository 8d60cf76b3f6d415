// The random choices that decide swaps. Each sample has a u32 of its own for each swap that's
// offered. They all come from one SplitMix64 sequence, which can be read at any position. So the
// fast version works out only the digits that it needs, in any order and on any core, and the plain
// version can still find the same numbers without knowing anything about the other samples.
import splitmix
import ./physics { Axis, Edge, Sample }
import ./rows { Row, lanes, row, word_where }

// A number's binary digits are read from the top, so the one at place 0 is worth 2^31.
pub const places = 32

pub type Choices { pub readonly edge: Edge, start: u64 }

// A position in the sequence. One offer takes the next `places` words, and each of those has one
// digit of all 64 samples' numbers.
pub type Position = u64

pub fn Choices.new(seed: u64, edge: Edge) -> Choices { Choices { edge, start: splitmix.mix(seed) } }

// Returns the position of the first in a line of `edge` offers. No two offers share a word until
// 2^59 have been made, which would take a century.
pub fn Choices.for_line(self, sweep: Int, plane: Int, line: Int, axis: Axis) -> Position {
  claim result == skipped(@for_plane(sweep, plane), 3 * @edge * line + Int(axis) * @edge)

  proof skips_add(
    @start,
    3 * @edge * @edge * (sweep * @edge + plane),
    3 * @edge * line + Int(axis) * @edge,
  )
  skip_offers(@start, (((sweep * @edge + plane) * @edge + line) * 3 + Int(axis)) * @edge)
}

pub inline fn skip_offers(from: Position, count: Int) -> Position {
  claim result == skipped(from, count)

  from +% u64.wrap(count) *% (splitmix.increment *% places)
}

// The position of a visit's first offer. A plane has three bonds to a site.
pub spec fn Choices.for_plane(self, sweep: Int, plane: Int) -> Position {
  opaque
  skipped(@start, 3 * @edge * @edge * (sweep * @edge + plane))
}

pub spec fn skipped(from: Position, count: Int) -> Position {
  opaque

  claim if count == 0 { result == from }

  u64((from + count * Int(splitmix.increment *% places)).floor_mod(1 << 64))
}

pub proof fn skips_add(from: Position, some_offers: Int, more: Int) {
  claim skipped(skipped(from, some_offers), more) == skipped(from, some_offers + more)
}

// Returns a word with every sample's digit at one place.
pub inline fn digits(offer: Position, place: Int) -> u64 {
  splitmix.mix(offer +% u64.wrap(place) *% splitmix.increment)
}

// What `digits` gives. No proof depends on how the words are scrambled.
pub spec fn word_at(offer: Position, place: Int) -> u64 {
  opaque
  splitmix.mix(offer +% u64.wrap(place) *% splitmix.increment)
}

pub spec fn digit(number: u32, place: Int) -> Bool { has_bit(number, places - 1 - place) }

// The number that a sample draws for an offer.
pub spec fn drawn(offer: Position, sample: Int) -> u32 {
  opaque

  claim every place in 0..places {
    digit(result, place) == has_bit(word_at(offer, place), sample)
  }

  u32.wrap(word_where(places, bit => has_bit(word_at(offer, places - 1 - bit), sample)))
}

// Returns one sample's whole number.
pub fn number(offer: Position, sample: Sample) -> u32 {
  claim result == drawn(offer, sample)

  var total: u32 = 0
  for place in 0..places {
    invariant every earlier in 0..place {
      has_bit(total, place - 1 - earlier) == has_bit(word_at(offer, earlier), sample)
    }

    total = (total << 1) | u32((digits(offer, place) >> sample) & 1)
  }

  total
}

const offer_steps = row(k => skip_offers(0, k))
const place_steps = row(k => u64(k) *% splitmix.increment)

// Returns the positions of a row of offers.
pub inline fn row_from(first: Position) -> Row {
  claim every k in 0..lanes { result[k] == skipped(first, k) }

  row(k => first +% offer_steps[k])
}

// Returns one offer's digits at `place`, at `place - 1`, and so on.
pub inline fn digits_up_from(offer: Position, place: Int) -> Row {
  proved require lanes <= place < places
  claim every k in 0..lanes { result[k] == word_at(offer, place - k) }

  last = offer +% u64.wrap(place) *% splitmix.increment
  row(k => splitmix.mix(last -% place_steps[k]))
}

// The next three are the stages of `digits`, for a row of offers and its first `depth` places. A
// product takes 15 cycles to arrive, so the caller has other work to do between them.
pub inline fn start_digits<depth>(offers: Row) -> [Row; depth] {
  claim every place in 0..depth {
    every k in 0..lanes {
      finish_digit(continued(result[place][k])) == word_at(offers[k], place)
    }
  }

  var words = [[u64(0); lanes]; depth]
  for back in 1..=depth {
    for k in 0..lanes {
      word = offers[k] +% u64(depth - back) *% splitmix.increment
      words[depth - back][k] = (word ^ (word >> 30)) *% 0xbf58_476d_1ce4_e5b9
    }
  }

  words
}

pub inline fn continue_digits<depth>(started: [Row; depth]) -> [Row; depth] {
  claim every place in 0..depth {
    every k in 0..lanes { result[place][k] == continued(started[place][k]) }
  }

  var words = [[u64(0); lanes]; depth]
  for back in 1..=depth {
    for k in 0..lanes { words[depth - back][k] = continued(started[depth - back][k]) }
  }

  words
}

inline fn continued(word: u64) -> u64 { (word ^ (word >> 27)) *% 0x94d0_49bb_1331_11eb }

pub inline fn finish_digit(word: u64) -> u64 { word ^ (word >> 31) }
