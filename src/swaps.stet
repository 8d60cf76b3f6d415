// Decides swaps for all 64 samples at once. A word holds one site, and its bit s is set if sample s
// has a B there.
//
// A random number is compared with its chance, and is settled by the first digit that differs.
// Making digits is most of the program's work, and each settles half of the numbers that are left.
// So a row of offers gets `depth` digits, with no branches, and the few numbers that are still
// unsettled are then finished one at a time.
part proofs/swaps

import ./choices { Position, digit, drawn, places }
import ./model
import ./physics { Chances, even_chance }
import ./rows { Row, lanes, lanes_where, load, row, store, word_where }
import ./slopes { Slope }

pub const max_depth = 8

// A row of offers. Offer k is to swap `first[k]` with `second[k]`, each of which has five other
// neighbors.
pub data Offers { first: Row, second: Row, around_first: [Row; 5], around_second: [Row; 5] }

// The twelve sites that decide one offer.
pub spec data Sites { first: u64, second: u64, around_first: [u64; 5], around_second: [u64; 5] }

pub spec fn Offers.sites(self, k: Int) -> Sites {
  require 0 <= k < lanes

  Sites {
    first: @first[k],
    second: @second[k],
    around_first: five_in_lane(@around_first, k),
    around_second: five_in_lane(@around_second, k),
  }
}

spec fn five_in_lane(five: [Row; 5], k: Int) -> [u64; 5] {
  require 0 <= k < lanes

  [five[0][k], five[1][k], five[2][k], five[3][k], five[4][k]]
}

pub spec fn Sites.steps(self, sample: Int) -> Int {
  opaque

  claim -5 <= result <= 5

  slopes.steps_up(@first, @around_first, @around_second, sample)
}

// Whether the model's rule swaps two unlike atoms in this sample.
pub spec fn Sites.moves(self, chances: Chances, offer: Position, sample: Int) -> Bool {
  has_bit(@first, sample) != has_bit(@second, sample)
    and model.is_accepted(chances, @steps(sample), drawn(offer, sample))
}

// The samples in which it does.
pub spec fn Sites.verdict(self, chances: Chances, offer: Position) -> u64 {
  opaque

  claim every sample in 0..64 { has_bit(result, sample) == @moves(chances, offer, sample) }

  word_where(64, sample => @moves(chances, offer, sample))
}

// At each place, some of the five sizes of step have a 1 in their chance. Every such set of sizes
// is the exclusive or of two of these terms, or its complement, so it takes one instruction.
const term_count = 6

inline fn terms_of(slope: Slope) -> [u64; term_count] {
  [
    slope.odd,
    slope.two_or_more,
    slope.four_or_more,
    ~slope.odd & slope.four_or_more,
    slope.odd & slope.two_or_more & ~slope.four_or_more,
    0,
  ]
}

// Bit i is a slope of i + 1 steps.
const each_size = Slope { downhill: 0, odd: 0b10101, two_or_more: 0b11110, four_or_more: 0b11000 }

// Where a term's row starts in `Batch.terms`.
type TermStart = Int where 0 <= it <= (term_count - 1) * lanes

type Recipe { one: TermStart = 0, other: TermStart = 0, invert: u64 = 0 }

fn Recipe.new(sizes: u64) -> Recipe {
  claim every size in 1..6 { result.gives(size) == has_bit(sizes, size - 1) }
  claim result.is_sound()

  terms = terms_of(each_size)
  for one in 0..term_count {
    for other in 0..=one {
      for invert in [0, u64.max_value()] {
        if (terms[one] ^ terms[other] ^ invert) & 0b11111 == sizes {
          return Recipe { one: one * lanes, other: other * lanes, invert }
        }
      }
    }
  }

  panic("every set of sizes has a recipe")
}

// The chances, with a recipe for each of their leading digits.
pub type SlicedChances {
  recipes: [Recipe; max_depth],
  by_steps: [u32; 6],
  reaches_even: Bool,
  pub readonly are_all_zero: Bool,
}
  claim @by_steps[0] == even_chance
  claim @reaches_even == any size in 1..6 { @by_steps[size] >= even_chance }
  claim @are_all_zero == every size in 1..6 { @by_steps[size] == 0 }
  claim every place in 0..max_depth { @recipes[place].is_for(@by_steps, place) }

pub spec fn SlicedChances.whole(self) -> Chances {
  Chances { uphill: [@by_steps[1], @by_steps[2], @by_steps[3], @by_steps[4], @by_steps[5]] }
}

pub fn SlicedChances.new(chances: Chances) -> SlicedChances {
  claim result.whole() == chances

  var recipes = [Recipe {}; max_depth], by_steps = [even_chance; 6]
  by_steps[1..].copy_from(chances.uphill)
  for place in 0..max_depth {
    recipes[place] = Recipe.new(sizes_with_a_one(chances, place))
  }

  SlicedChances {
    recipes,
    by_steps,
    reaches_even: chances.uphill.any(chance => chance >= even_chance),
    are_all_zero: chances.uphill == [0; 5],
  }
}

fn sizes_with_a_one(chances: Chances, place: Int) -> u64 {
  require 0 <= place < max_depth
  claim every i in 0..5 { has_bit(result, i) == digit(chances.uphill[i], place) }

  var sizes: u64 = 0
  for i, chance in chances.uphill { sizes |= u64((chance >> (places - 1 - place)) & 1) << i }
  sizes
}

// A batch has up to this many offers, so that a word can have a bit for each.
pub const batch_size = 64
pub type OfferIndex = Int where 0 <= it < batch_size

// What `decide` leaves for `settle`. One of these serves any number of batches in turn.
pub type Batch {
  terms: [u64; term_count * lanes] = [0; term_count * lanes],
  odd: [u64; batch_size] = [0; batch_size],
  two_or_more: [u64; batch_size] = [0; batch_size],
  four_or_more: [u64; batch_size] = [0; batch_size],
  unsettled: [u64; batch_size] = [0; batch_size],
  pub readonly stragglers: Int = 0,  // how many numbers `settle` has had to finish
}
  claim every k in 0..lanes { @terms[(term_count - 1) * lanes + k] == 0 }

pub inline fn Batch.new() -> Batch { Batch {} }

// A row that starts n before the middle has its first n lanes set.
const lane_masks =
  List.filled_by(2 * batch_size, i => if i < batch_size { u64.max_value() } else { 0 })

// A mask for the lanes before `count`.
inline fn first_lanes(count: Int) -> Row {
  require 0 < count <= batch_size
  claim every k in 0..lanes {
    result[k] == if k < count { u64.max_value() } else { 0 }
  }

  load(lane_masks, batch_size - count)
}

// Decides the row that starts at `at`, in a batch of `count` offers. Returns the samples in which
// each offer is accepted and moves an atom, and a bit for each offer that needs `settle`.
pub inline fn Batch.decide<depth>(
  edit self,
  offers: Offers,
  chances: SlicedChances,
  positions: Row,
  at: Int,
  count: Int,
) -> (Row, u64) {
  require 0 <= at <= batch_size - lanes, at < count <= batch_size
  proved require 1 <= depth <= max_depth

  // With what `settle` will add, the answer is the model's verdict, whatever the depth.
  claim every k in 0..lanes {
    if at + k < count {
      result.0[k] ^ @slot(at + k).owed(depth, chances, positions[k])
        == offers.sites(k).verdict(chances.whole(), positions[k])
    } else {
      result.0[k] == 0
    }
  }

  claim every i in 0..batch_size {
    has_bit(result.1, i) == (at <= i < min(at + lanes, count) and @slot(i).unsettled != 0)
  }

  claim every k in 0..lanes { @slot(at + k).is_sloped() }
  claim every i in 0..at { @slot(i) == (old self).slot(i) }

  started = choices.start_digits<depth>(positions)
  (downhill, level) = @find_slopes(offers, at)
  digits = choices.continue_digits<depth>(started)

  // Going up from the last digit lets each one overrule those after it.
  var race = Race { below: [0; lanes], settled: [0; lanes] }
  spec inputs = RowInputs { offers, chances, positions, depth }
  for back in 1..depth {
    invariant inputs.has_raced(race, depth - back + 1)

    spec before = race
    chance = @chance_digits(chances.recipes[depth - back])
    race.add(digits[depth - back], chance)
    proof inputs.race_goes_on(self, depth - back, chance, before, race)
  }

  // A number whose top digit is 1 is above any chance that's less than even.
  var above = row(k => choices.finish_digit(digits[0][k]))
  prove every k in 0..lanes { above[k] == choices.word_at(positions[k], 0) }
  if chances.reaches_even {
    spec before = race
    chance = @chance_digits(chances.recipes[0])
    race.add(digits[0], chance)
    proof inputs.race_goes_on(self, 0, chance, before, race)
    above = row(k => above[k] & level[k])
  }

  is_offer = first_lanes(count - at)
  differ = row(k => (offers.first[k] ^ offers.second[k]) & is_offer[k])
  accepted = row(k => differ[k] & ((~above[k] & (race.below[k] | level[k])) ^ downhill[k]))
  unsettled = row(k => differ[k] & ~(level[k] | race.settled[k] | above[k]))
  store(edit @unsettled, at, unsettled)
  prove every k in 0..lanes { @slot(at + k).unsettled == unsettled[k] }
  prove every k in 0..lanes {
    if at + k >= count { unsettled[k] == 0 and accepted[k] == 0 }
  }

  prove every k in 0..min(lanes, count - at) {
    accepted[k] ^ @slot(at + k).owed(depth, chances, positions[k])
      == offers.sites(k).verdict(chances.whole(), positions[k])
  } by {
    prove differ[k] == offers.sites(k).first ^ offers.sites(k).second
    inputs.lane(k)
      .race_ends(race.below[k], race.settled[k], depth, above[k], accepted[k], @slot(at + k))
  }

  (accepted, rows.shifted(lanes_where(k => unsettled[k] != 0), at))
}

// Saves the slopes' terms, and returns the swaps that go downhill and those that are level.
inline fn Batch.find_slopes(edit self, offers: Offers, at: Int) -> (Row, Row) {
  proved require 0 <= at <= batch_size - lanes
  claim every k in 0..lanes {
    slope = offers.sites(k).slope()
    result.0[k] == slope.downhill
      and result.1[k] == ~(slope.odd | slope.two_or_more)
      and @slot(at + k).has_slope(slope)
  }

  claim @has_terms_of(offers)
  claim every i in 0..at { @slot(i) == (old self).slot(i) }

  var terms = [[u64(0); lanes]; term_count], downhill = [u64(0); lanes], level = [u64(0); lanes]
  for k in 0..lanes {
    invariant every j in 0..k {
      found = offers.sites(j).slope()
      downhill[j] == found.downhill
        and level[j] == ~(found.odd | found.two_or_more)
        and every i in 0..term_count { terms[i][j] == terms_of(found)[i] }
    }

    slope =
      slopes.slope_of(offers.first[k], lane(offers.around_first, k), lane(offers.around_second, k))
    prove slope == offers.sites(k).slope()
    words = terms_of(slope)
    for i in 0..term_count { terms[i][k] = words[i] }
    downhill[k] = slope.downhill
    level[k] = ~(slope.odd | slope.two_or_more)
  }

  // The last term is always 0.
  for i in 0..term_count - 1 { store(edit @terms, i * lanes, terms[i]) }
  store(edit @odd, at, terms[0])
  store(edit @two_or_more, at, terms[1])
  store(edit @four_or_more, at, terms[2])
  (downhill, level)
}

inline fn lane(five: [Row; 5], k: Int) -> [u64; 5] {
  [five[0][k], five[1][k], five[2][k], five[3][k], five[4][k]]
}

inline fn Batch.chance_digits(self, recipe: Recipe) -> Row {
  claim every k in 0..lanes {
    result[k] == @terms[recipe.one + k] ^ @terms[recipe.other + k] ^ recipe.invert
  }

  one = load(@terms, recipe.one)
  other = load(@terms, recipe.other)
  row(k => one[k] ^ other[k] ^ recipe.invert)
}

// The numbers that are below their chances in the digits so far, and those that differ from them.
type Race { below: Row, settled: Row }

inline fn Race.add(edit self, unfinished: Row, chance: Row) {
  claim every k in 0..lanes {
    differs = choices.finish_digit(unfinished[k]) ^ chance[k]
    @below[k] == (differs & chance[k]) | (~differs & (old @below)[k])
      and @settled[k] == (old @settled)[k] | differs
  }

  for k in 0..lanes {
    differs = choices.finish_digit(unfinished[k]) ^ chance[k]
    @below[k] = (differs & chance[k]) | (~differs & @below[k])
    @settled[k] |= differs
  }
}

// `decide` took each unsettled number not to be below its chance. This returns the samples in which
// that was wrong, for the batch's offer `i`.
pub inline fn Batch.settle<depth>(
  edit self,
  i: OfferIndex,
  chances: SlicedChances,
  offer: Position,
) -> u64 {
  proved require 1 <= depth <= max_depth
  claim result == (old self).slot(i).owed(depth, chances, offer)
  claim every other in 0..batch_size { @slot(other) == (old self).slot(other) }

  // One vector makes the next eight digits, with the first of them in its top lane.
  digits = choices.digits_up_from(offer, depth + lanes - 1)
  var samples = @unsettled[i], wrong: u64 = 0, stragglers = 0
  while samples != 0 {
    invariant samples & ~@unsettled[i] == 0
    invariant wrong == @slot(i).owed(depth, chances, offer) & ~samples

    bit = samples & (0 -% samples)
    proof lowest_bit(samples, bit)
    prove @steps(i, bit) == @slot(i).size(bit.trailing_zeros())
    is_below = is_rest_below<depth>(offer, digits, bit, chances.by_steps[@steps(i, bit)])
    proof one_more_bit(@slot(i).owed(depth, chances, offer), samples, bit)
    wrong |= bit & (0 -% u64(is_below))
    samples &= samples - 1
    stragglers += 1
  }

  @stragglers += stragglers
  wrong
}

// Compares the digits from `depth` on, in the sample whose bit is set.
inline fn is_rest_below<depth>(offer: Position, digits: Row, bit: u64, chance: u32) -> Bool {
  proved require 1 <= depth <= max_depth, bit != 0, bit == u64(1) << bit.trailing_zeros()
  proved require every k in 0..lanes { digits[k] == choices.word_at(offer, depth + lanes - 1 - k) }
  claim result == rest_is_below(drawn(offer, bit.trailing_zeros()), chance, depth)

  wanted = u64(u8.wrap(chance >> (places - lanes - depth)))
  found = lanes_where(k => digits[k] & bit != 0)
  spec sample = bit.trailing_zeros()
  prove every word: u64 { (word & bit != 0) == has_bit(word, sample) }

  proof next_digits_are(found, drawn(offer, sample), depth)
  if found == wanted {
    choices.number(offer, bit.trailing_zeros()) < chance
  } else {
    found < wanted
  }
}

inline fn Batch.steps(self, i: Int, bit: u64) -> Int {
  Int(@odd[i] & bit != 0) + 2 * (Int(@two_or_more[i] & bit != 0) + Int(@four_or_more[i] & bit != 0))
}
