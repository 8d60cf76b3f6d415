// Decides swaps for all 64 samples at once. A word holds one site, and its bit s is set if sample s
// has a B there.
//
// A random number is compared with its chance, and is settled by the first digit that differs.
// Making digits is most of the program's work, and each settles half of the numbers that are left.
// So a row of offers gets `depth` digits, with no branches, and the few numbers that are still
// unsettled are then finished one at a time.
import ./choices { Position, places }
import ./physics { Chances, even_chance }
import ./rows { Row, lanes, lanes_where, load, row, store }
import ./slopes { Slope }

pub const max_depth = 8

// A row of offers. Offer k is to swap `first[k]` with `second[k]`, each of which has five other
// neighbors.
pub data Offers { first: Row, second: Row, around_first: [Row; 5], around_second: [Row; 5] }

// At each place, some of the five sizes of step have a 1 in their chance. Every such set of sizes
// is the exclusive or of two of these terms, or its complement, so it takes one instruction.
const term_count = 6

inline fn terms_of(slope: Slope) -> [u64; term_count] {
  [
    slope.odd,
    slope.two_or_more,
    slope.four_or_more,
    ~slope.odd & slope.four_or_more,
    slope.odd & slope.two_or_more & ~slope.four_or_more,
    0,
  ]
}

// Bit i is a slope of i + 1 steps.
const each_size = Slope { downhill: 0, odd: 0b10101, two_or_more: 0b11110, four_or_more: 0b11000 }

// Where a term's row starts in `Batch.terms`.
type TermStart = Int where 0 <= it <= (term_count - 1) * lanes

type Recipe { one: TermStart = 0, other: TermStart = 0, invert: u64 = 0 }

fn Recipe.new(sizes: u64) -> Recipe {
  terms = terms_of(each_size)
  for one in 0..term_count {
    for other in 0..=one {
      for invert in [0, u64.max_value()] {
        if (terms[one] ^ terms[other] ^ invert) & 0b11111 == sizes {
          return Recipe { one: one * lanes, other: other * lanes, invert }
        }
      }
    }
  }

  panic("every set of sizes has a recipe")
}

// The chances, with a recipe for each of their leading digits.
pub type SlicedChances {
  recipes: [Recipe; max_depth],
  by_steps: [u32; 6],
  reaches_even: Bool,
  pub readonly are_all_zero: Bool,
}

pub fn SlicedChances.new(chances: Chances) -> SlicedChances {
  var recipes = [Recipe {}; max_depth], by_steps = [even_chance; 6]
  for place in 0..max_depth {
    var sizes: u64 = 0
    for i, chance in chances.uphill { sizes |= u64((chance >> (places - 1 - place)) & 1) << i }
    recipes[place] = Recipe.new(sizes)
  }

  by_steps[1..].copy_from(chances.uphill)
  SlicedChances {
    recipes,
    by_steps,
    reaches_even: chances.uphill.any(chance => chance >= even_chance),
    are_all_zero: chances.uphill == [0; 5],
  }
}

// A batch has up to this many offers, so that a word can have a bit for each.
pub const batch_size = 64
pub type OfferIndex = Int where 0 <= it < batch_size

// What `decide` leaves for `settle`. One of these serves any number of batches in turn.
pub type Batch {
  terms: [u64; term_count * lanes] = [0; term_count * lanes],
  odd: [u64; batch_size] = [0; batch_size],
  two_or_more: [u64; batch_size] = [0; batch_size],
  four_or_more: [u64; batch_size] = [0; batch_size],
  unsettled: [u64; batch_size] = [0; batch_size],
  pub readonly stragglers: Int = 0,  // how many numbers `settle` has had to finish
}

pub inline fn Batch.new() -> Batch { Batch {} }

// A row that starts n before the middle has its first n lanes set.
const lane_masks =
  List.filled_by(2 * batch_size, i => if i < batch_size { u64.max_value() } else { 0 })

// Decides the row that starts at `at`, in a batch of `count` offers. Returns the samples in which
// each offer is accepted and moves an atom, and a bit for each offer that needs `settle`.
pub inline fn Batch.decide<depth>(
  edit self,
  offers: Offers,
  chances: SlicedChances,
  positions: Row,
  at: Int,
  count: Int,
) -> (Row, u64) {
  require 0 <= at <= batch_size - lanes, at < count <= batch_size

  started = choices.start_digits<depth>(positions)
  (downhill, level) = @find_slopes(offers, at)
  digits = choices.continue_digits<depth>(started)

  // Going up from the last digit lets each one overrule those after it.
  var race = Race { below: [0; lanes], settled: [0; lanes] }
  for back in 1..depth {
    race.add(digits[depth - back], @chance_digits(chances.recipes[depth - back]))
  }

  // A number whose top digit is 1 is above any chance that's less than even.
  var above = row(k => choices.finish_digit(digits[0][k]))
  if chances.reaches_even {
    race.add(digits[0], @chance_digits(chances.recipes[0]))
    for k in 0..lanes { above[k] &= level[k] }
  }

  is_offer = load(lane_masks, batch_size - count + at)
  differ = row(k => (offers.first[k] ^ offers.second[k]) & is_offer[k])
  accepted = row(k => differ[k] & ((~above[k] & (race.below[k] | level[k])) ^ downhill[k]))
  unsettled = row(k => differ[k] & ~(level[k] | race.settled[k] | above[k]))
  store(edit @unsettled, at, unsettled)
  (accepted, lanes_where(k => unsettled[k] != 0) << at)
}

// Saves the slopes' terms, and returns the swaps that go downhill and those that are level.
inline fn Batch.find_slopes(edit self, offers: Offers, at: Int) -> (Row, Row) {
  var terms = [[u64(0); lanes]; term_count], downhill = [u64(0); lanes], level = [u64(0); lanes]
  for k in 0..lanes {
    slope =
      slopes.slope_of(offers.first[k], lane(offers.around_first, k), lane(offers.around_second, k))
    words = terms_of(slope)
    for i in 0..term_count { terms[i][k] = words[i] }
    downhill[k] = slope.downhill
    level[k] = ~(slope.odd | slope.two_or_more)
  }

  // The last term is always 0.
  for i in 0..term_count - 1 { store(edit @terms, i * lanes, terms[i]) }
  store(edit @odd, at, terms[0])
  store(edit @two_or_more, at, terms[1])
  store(edit @four_or_more, at, terms[2])
  (downhill, level)
}

inline fn lane(five: [Row; 5], k: Int) -> [u64; 5] {
  [five[0][k], five[1][k], five[2][k], five[3][k], five[4][k]]
}

inline fn Batch.chance_digits(self, recipe: Recipe) -> Row {
  one = load(@terms, recipe.one)
  other = load(@terms, recipe.other)
  row(k => one[k] ^ other[k] ^ recipe.invert)
}

// The numbers that are below their chances in the digits so far, and those that differ from them.
type Race { below: Row, settled: Row }

inline fn Race.add(edit self, unfinished: Row, chance: Row) {
  for k in 0..lanes {
    differs = choices.finish_digit(unfinished[k]) ^ chance[k]
    @below[k] = (differs & chance[k]) | (~differs & @below[k])
    @settled[k] |= differs
  }
}

// `decide` took each unsettled number not to be below its chance. This calls `correct` with an
// offer's index and any sample in which that was wrong. `first` is the position of offer 0.
pub inline fn Batch.settle<depth>(
  edit self,
  pending: u64,
  chances: SlicedChances,
  first: Position,
  correct: fn(OfferIndex, u64),
) {
  // No number is below zero.
  if chances.are_all_zero { return }

  var offers = pending
  while offers != 0 {
    i = offers.trailing_zeros()
    offers &= offers - 1

    // One vector makes the next eight digits, with the first of them in its top lane.
    offer = choices.skip_offers(first, i)
    digits = choices.digits_up_from(offer, depth + lanes - 1)
    var samples = @unsettled[i]
    while samples != 0 {
      bit = samples & (0 -% samples)
      chance = chances.by_steps[@steps(i, bit)]
      wanted = u64(u8.wrap(chance >> (places - lanes - depth)))
      drawn = lanes_where(k => digits[k] & bit != 0)
      correct(i, bit & (0 -% u64(drawn < wanted)))
      if drawn == wanted {
        if choices.number(offer, bit.trailing_zeros()) < chance { correct(i, bit) }
      }

      samples &= samples - 1
      @stragglers += 1
    }
  }
}

inline fn Batch.steps(self, i: Int, bit: u64) -> Int {
  Int(@odd[i] & bit != 0) + 2 * (Int(@two_or_more[i] & bit != 0) + Int(@four_or_more[i] & bit != 0))
}
